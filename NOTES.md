# Notes

## Open questions about the spec
- **What if the sender's own mailbox has no room for the failure notice?** The spec has both that the sender gets a notice and that every quota is checked. Here the quota wins: the notice is dropped and logged. If nobody got the message either, it's refused, so that it can't vanish unnoticed.
- **Who is a "local sender"?** Here it's a `MAIL FROM` address that names a mailbox or an alias of this server. Any other sender may send mail too, but gets no notice, since the server never sends mail out. Nothing checks that a sender is who it says.
- **What if a mailbox that's named directly is full?** The spec speaks only of alias members. Here it's refused in the SMTP session where that's possible, and is otherwise listed in the notice.

## Rules that must always hold
1. Everyone whom my message is addressed to, directly or through any aliases, gets exactly one copy if they have room, and nobody else gets one.
2. Once the server has accepted a message, my copy stays, unchanged, until I delete it and quit properly. A dropped connection, a crash or somebody else's deletion loses nothing.
3. No delivery takes my mailbox over its quota.
4. If a full mailbox misses my message, I'm told: by a refusal, or by a notice if I'm local and have room for one.
5. A failure notice never causes another failure notice.
6. A body is stored once, however many people get it, and goes when its last copy does.
7. Only someone with my password can read or delete my mail.
