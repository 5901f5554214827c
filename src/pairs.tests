const secret = "0123456789abcdef"

expect parse_list("north:{secret}, south:{secret}:x").map(pair => pair.name) == ["north", "south"]
expect parse("north:{secret}:x").secret == "{secret}:x".bytes

expect parse_list("") fails :no_secret
expect parse_list("north:{secret},") fails :no_secret
expect parse_list(":{secret}") fails :bad_name
expect parse_list("far north:{secret}") fails :bad_name
expect parse_list("{"n".repeat(33)}:{secret}") fails :bad_name
expect parse_list("north:{secret[1..]}") fails :short_secret
expect parse_list("north:{secret},north:{secret}x") fails :repeated_name
expect parse_list("north:{secret},south:{secret}") fails :repeated_secret
