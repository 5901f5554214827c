# Notes

## Open questions about the spec
- **What runs on the device and at the office?** The spec asks for a server, but only the receiving
  end can put the last hop in order or rebuild a loss on it. So both ends speak the relay's
  protocol, the partner is a caller like the device, and traffic flows both ways.
- **Who may be paired?** The operator lists each pair with a secret that its two sides share.
  Datagrams are signed with it, but not encrypted.
- **How long is the bounded wait?** 500 ms on each hop, unless the operator sets another.
- **Is parity "data" for a backup path?** Yes. Only greetings and reports cross an idle backup.

## Rules that must always hold
1. I get my partner's packets in the order they were sent, and none of them twice.
2. No packet goes missing without my being told, and I never wait for one longer than the bound.
3. A rebuilt packet is the original, byte for byte, and one loss in a group is rebuilt.
4. My backup path carries data only while all my other paths are down.
5. Each packet goes by the path that's expected to deliver it soonest.
6. Nobody without our secret can join our call, add to it or be sent our traffic.
7. No datagram, whoever sends it, stops the relay or makes it hold memory without limit.
