# Notes

## Rules that must always hold
1. Everyone whom my message is addressed to, directly or through any aliases, gets exactly one copy if they have room, or make room while it waits for them. Nobody else gets one, and nor does anyone once its time has run out.
2. Once the server has accepted a message, my copy stays, unchanged, until I delete it and quit properly. One that waits for me stays, unchanged, until I get it or its time runs out. A dropped connection, a crash or somebody else's deletion loses nothing.
3. No delivery, at once or late, takes my mailbox over its quota. No new message takes waiting mail over `max_bytes`.
4. If a full mailbox misses my message, or it has to wait, or its time runs out, I'm told: by a refusal, or by a notice if I'm local and have room for one. This gives way to rule 5.
5. A failure notice never causes another failure notice, at once or later. That includes one that's sent on with its From line, whoever sends it.
6. No crash or deletion repeats a copy or a notice. The operator hears at most once that a mailbox missed a message.
7. A notice quotes nothing of my message but its headers.
8. Telling the operator never changes the reply to my message, or who gets it, with two limits. The notice counts toward the operator's quota, so it takes room from later mail and from mail that waits for that mailbox, even the message that it's about. And it's saved in the same change as my message, so both fail if it makes that change fail, as README.md describes.
9. If nobody gets a notice, the log names every mailbox that missed my accepted message, with two limits. A wait's end is logged just after it's saved, so a kill or a power loss between the two loses its lines. And mail doesn't stop for a slow reader of the log, so lines are dropped once more than 1 MB is waiting for a pipe, which is some 15,000 of the longest names. A log that goes to a file drops none.
10. A body is stored once, however many people get it or wait for it, and goes when nobody has a copy or waits for one.
11. Only someone with my password can read or delete my mail.
12. A message comes back with the lines that I sent, if my client doubles every leading dot, or if it doubles them only at the start and after CR LF and no line after a bare LF begins with two dots.
13. No text in a message can end it early or be run as a command. Nor is any text that follows a refused DATA, whenever it arrives.
14. However much mail I have, I can collect and delete all of it, oldest first, in enough sessions.
15. In 512 MB, sending the largest messages at once gets none of them reset for lack of memory.

## Other rules
Addresses
- Names and the domain ignore case. The config writes them in lower case, with a-z, 0-9 and `. _ - +`.
- An address with no domain, such as `<postmaster>`, is in this server's domain. There's no postmaster unless the config has one.
- An address is printable ASCII with no spaces, even in quotes. `"ann"` is the same name as `ann`.
- A recipient gets 550 if it's unknown, in another domain, or an alias that leads to no mailbox.
- If the disk can't be read, RCPT for a mailbox gets 451, and a POP3 sign-in gets `[SYS/TEMP]`.
- The server won't start if a name is both a mailbox and an alias, an alias has an unknown member, or a password is for no mailbox.

Sending
- The server puts `Return-Path` and `Received` lines above each message. They count toward quotas and `max_bytes`, but not toward the size limit, or the sizes that set a message's turns and time limits.
- HELO and EHLO take any name of 1 to 255 bytes, once the white space at its ends is dropped. An empty or longer one gets 501. In the Received line, each byte of it that's a space or isn't printable ASCII becomes `_`.
- A bare LF in a message becomes CR LF, but only CR LF, dot, CR LF ends it. A message's lines may be of any length.
- A message's first line, or one after CR LF, loses a leading dot, unless that's all there is before a bare LF. A dot that's kept counts toward the size limit and quotas.
- A command may be 1,000 bytes long. A longer line, or one that isn't a command, closes the connection, in POP3 too.
- Every DATA that doesn't get 354 closes the connection, once its refusal and all earlier replies are sent. A refused MAIL or RCPT, or a message that's refused after its last dot, leaves it open.
- After 451 or a lost reply, the message may still have been saved, for all of its recipients or none. Sending it again makes a second message.
- Messages over 128 KiB take turns four at a time, and two for one client address. Those over 2 MiB then take turns again, two at a time and one for an address, and are saved one at a time.
- A client is cut off after five silent minutes between commands, or one partway through a command.

Quotas
- Each copy counts in full toward its mailbox's quota, until its deletion is confirmed. Lowering a quota removes nothing.
- A full mailbox that's named directly is refused in the SMTP session where that's possible, and is otherwise listed in the notice. It gets 552 at RCPT if it's known to have no room and the message couldn't wait, going by SIZE if the client gave one.
- Those refusals let any sender work out how much room a mailbox has left, and how much mail is waiting.
- A message that finds some mailboxes full gets a 250 that says how many, and for how many of those it waits. One that nobody gets or waits for is refused with 552, unless it went to an alias and its sender got a notice.

Notices
- Who's owed a message's notices is settled when it's accepted. So a sender that wasn't local then gets none, even if the config has that name later. And the operator isn't told of a local sender's mail, even if that sender has no room for a notice, leads to no mailbox or has since left the config.
- A notice goes to each mailbox that the sender's or the operator's name leads to when it's sent, if that has room once the message itself has been delivered. It never waits.
- Mail from `MAILER-DAEMON` here, which is a notice's From address, counts as a notice, even if the config has that name.
- A local sender's first notice lists the mailboxes that missed the message, and then those that it waits for. If none missed it, the subject is `Delayed mail: mailbox full`.
- The notice that time has run out lists the mailboxes that were still waited for. It and the operator's notices list them in the order of their names, and the operator's give the sender as the Return-Path line does.
- Each notice to a sender quotes the server's two lines, the message's first `Subject` header in any case, and then its other headers in order. It stops before the first line that would go over 1,000 bytes.
- A header is a line that begins with a name and a colon, together with the lines right after it that begin with a space or tab. A name is one or more printable ASCII bytes, none a space or colon. The headers that a notice may quote end at the message's first line that's no part of one.
- A notice that quotes any byte above 127 has three more headers after `Auto-Submitted`, which say that it's 8-bit UTF-8 text. The bytes are unchanged, even if they aren't UTF-8.

Waiting
- A message's mailboxes and deadline are fixed when it's accepted, whatever a later config says. A mailbox that's out of the config has no room.
- A mailbox's waiting messages are tried before QUIT gets `+OK`, and before the server listens. One that doesn't fit holds up no other, and new mail that fits goes in ahead of it. A late copy is listed by when the message was accepted, and causes no notice.
- If those late copies can't be saved, QUIT gets `-ERR`, but its deletions stand. The mailbox's next QUIT tries again, even if it deletes nothing.
- A QUIT brings in no message whose deadline has passed. A start does, so one whose time ran out while the server was down gets that last try. If a start can't save its tries, the server listens anyway, and repeats them before any message's time runs out.
- A message stops waiting within five seconds after its deadline, or before the server listens if it was down.
- On a full disk, deletions come first. Late copies and the notice that time has run out are still saved, so long as the store has room in its reserve for such small changes. Otherwise QUIT gets that `-ERR`, and overdue messages count toward `max_bytes` until their notices can be saved.

The log
- It names each mailbox that lost a message whole and once, up to 15 to a line, and each line begins the same way.
- Its line about a message that's cut off has the sender in quotes, with `\x22` for any `"` in it and `\x5c` for any `\`. A client that hangs up, or a shutdown, gets no such line.

Collecting
- One session at a time has a mailbox. Another waits for two seconds, and then gets `[IN-USE]`.
- A session sees the mailbox as it was at sign-in, oldest first. It's cut off after ten silent minutes.
- A wrong password closes the connection.
- Many deletions are saved in several steps, so if QUIT gets `-ERR` or no reply, only some of the marked messages may be gone.
