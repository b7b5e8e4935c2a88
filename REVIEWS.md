# Reviews

## 2027-01-07, at 8500734
Two bugs, and five gaps for the owner to decide. Everything ran on the built server with `STET_MEMORY=512M`, except the full disk, which was simulated. The domain is `corp.test` unless a case needs the longest names.

### Bugs
**1. The log leaves out some of the mailboxes that missed a message.**
- Input: `bob` has 1 GiB. The 60 mailboxes `firstname.lastname00` to `firstname.lastname59` have a quota of 0, and the alias `all` has all 61. There's no operator, or one with a quota of 0. `ci@corp.test` sends a short message to `all`, and gets `250 2.0.0 Accepted, but 60 of the mailboxes had no room`.
- Right answer: the log names all 60. README.md and NOTES.md say that if nobody gets the notice, the mailboxes are logged, and that's the only record of who lost the message. It does name all 60 when they miss it by running out of time.
- What it did: it named 47, in one line that ends `firstname.lastname46 firstname.las..."`. Nothing names the other 13. Of 200 mailboxes with 7-byte names, it named 125.

**2. Four of the largest messages at once don't fit in 512 MB.**
- Input: a new server has one mailbox, with plenty of room. Four clients, two from each of two addresses, each send it 32 MiB of random lines at the same time.
- Right answer: each gets 250. README.md says that the largest messages need 512 MB, and NOTES.md that they take turns, four at a time and two for one address.
- What it did: in three runs of four, one connection was reset with no reply, and its message wasn't stored. The log has `task stopped: Memory`. With twelve clients on six addresses, and some of the mail waiting, 7 messages of 48 were reset. None was with one address, with 25 MiB messages, or with 768 MB.

### For the owner to decide
1. **The operator's notice can keep out the very message that it's about.** `olga` is the operator, with a quota of 2,000 and one message of 986 bytes. `cat` has a quota of 0, and mail may wait. `ci@corp.test` sends 1,798 bytes to an alias of both and `bob`. It waits for Olga, who gets a 337-byte notice about Cat. She deletes her old message, keeps the notice and quits. The message doesn't fit, and its time runs out. With no operator set, she gets it. NOTES.md allows this in an open question, but the ticket says that telling the operator never changes who gets a message.
2. **Nobody is told of lost mail from `<>`, and curl sends from `<>` unless it's given `--mail-from`.** Such a message to an alias with a full member left curl with exit code 0 and the operator with nothing. Only the log has it, which is what the ticket set out to end.
3. **A tool that forwards mail by quoting it makes notices without end.** I sent each of Ann's notices, below a new `Subject: Fwd` and an empty line, to an alias with a full member. Each caused the next, until I stopped at 50. The operator's notices do the same, if they're forwarded from an address that isn't local. Sent on unchanged, neither kind causes another. README.md gives this limit.
4. **`../up` in a script's mail arrives as `./up`,** with no warning, when curl sends it with bare LFs. With `--crlf` it's right. README.md gives this limit.
5. **At very large sizes, the client is reset with no reply.** README.md gives the first of these limits, and not the others.
   - With the longest names, a 32 MiB message that 120,000 mailboxes miss is cut off if there's an operator, so Bob, who has room, doesn't get it. With no operator it gets 250.
   - With those names, a 32 MiB message that would wait for 40,000 mailboxes is cut off, and so is a 1 MiB one for 100,000 that all have room. They worked at 20,000 and 40,000.
   - Of 16 people who signed in at once, each with 250,000 messages, 3 were reset. Eight at once worked.

### What else I tried, and found right
- Thirty kills and SIGTERMs, while six tools sent 10,000 messages to an alias and one member kept clearing a small mailbox. No accepted message was lost or repeated. For each, that member got a copy or was reported to the operator once, and never both.
- Sixteen spellings of a sender, lone dots beside bare CRs and LFs, empty and binary messages, POP3 numbers at their limits, a QUIT with no line ending, and a reset just after a QUIT that brings in 20,000 messages.
- Quotas up to 2^63 - 1, shared and odd passwords, a second server on the same data, and data behind a link.
- Store files that were cut short or had a byte changed. The server refused to start, reset the RETR, or had all the mail. I found no damage that stopped just the operator's mailbox from being read, so that gap in NOTES.md is still untried.
- Deleting up to 1,200 messages in one QUIT on a full disk.

One start was slower than README.md suggests. Bringing one waiting message into 20,000 mailboxes, whose quotas had been raised, took 16 seconds, and into 100,000 took 43.

## 2027-01-07, at f22435a
No new bug, and five more gaps for the owner to decide. The code hasn't changed since the review above, so its two bugs stand. Everything ran on the built server with `STET_MEMORY=512M`, except the unreadable mailbox and the clock changes, which were simulated in a copy of the project.

### For the owner to decide
1. **A client that sends QUIT ahead and then drops loses a message that it never read.** Bob has one message. His client sends `RETR 1`, `DELE 1` and `QUIT` in one write, as the server's PIPELINING invites, and closes without reading. At 1 KB and at 50 KB the message was gone, ten times of ten. At 100 KB and over it was kept. He did send QUIT, so POP3 allows this, but SPEC.md and rule 2 say that a dropped connection loses nothing, and nothing gives this exception.
2. **If the operator's mailbox can't be read, other people's waits stop running out.** This is the gap in NOTES.md that the review above couldn't try. I made reads of `olga`, the operator, fail by the store's `fail_reads`. Bytes changed in real files never had that effect.
   - As NOTES.md warns, a message from `ci@corp.test` to Bob and two full mailboxes gets 451, and Bob has nothing. With no operator it gets 250.
   - It doesn't warn of this. With `seconds` 5, a message from `ci@corp.test` waits for Dan, and then one from Ann does. A minute later Ann hadn't been told that her time ran out, and the log said twice a second that it `can't end the waits`. With no operator she was told.
3. **A notice can show a script's whole message to people whom it wasn't for.** `dev` is Ann and Bob, and `pay` is `hr` and the full `cat`. A script pipes the two lines `The new payroll password is` and `hunter2` into curl, from `dev@corp.test` to `pay@corp.test`. Bob's notice has both lines under `Its headers began:`, since there's no empty line above them. NOTES.md says that a notice quotes headers, and goes to all of a sender that's an alias.
4. **A tool that pipes its output into curl can lose mail, or make another tool lose it, with no notice or log line.** Only curl's exit code shows it. NOTES.md gives both limits.
   - `(echo Start; sleep 70; echo Done) | curl -T - …` is cut off, and curl exits with 55.
   - While two tools each streamed a log of over 128 KiB for 150 seconds, a third on the same machine couldn't send 200 KB. curl gave up after two minutes, with 28.
5. **Whoever is next given a mailbox's name gets its old mail.** I took `hr` out of the config and the passwords, and later added it again. It had both of its messages. NOTES.md says so, but README.md doesn't, and a new person could be given the name of one who left.

### What else I tried, and found right
- Data from three earlier builds, with 300,000 copies and four kills or SIGTERMs during the indexing, and with mail waiting from before the operator setting. README.md says that builds from before `waiting` refuse the data once mail has waited. One opened it when nothing waited any more.
- Twelve kills and SIGTERMs while two tools sent 32 MiB messages. All 99 that got 250 came back once, unchanged.
- Waits that run out for 6,000 messages, live and at a start, and for one message to 115,000 mailboxes. Each message was logged or reported. At 150,000 the sender is reset, like the limits above.
- The timeouts for silence in real time, a client that stays just inside them, and readers that are slow or stall. One that reads 2 KB a second is cut off.
- Three hundred senders at once, 150 people collecting at once, three million copies, and 60,000 waiting messages of which only the last fits. The disk was freed within 15 seconds of deleting 1.9 GB. Idle connections from one address didn't shut out another.
- Eighty random runs against a model of my own, with quotas at their edges, dropped sessions, and aliases, quotas and `max_bytes` that change between kills.
- 150 messages of dots, CRs and long lines through curl both ways, clients that close their sending side early, and mailboxes named `.`, `..` and `a+b`.
- The data folder removed, moved or replaced while in use, which soon gives 451. With any one file missing, the server refused to start or had all the mail.
- The clock set back by 30 seconds or a day while mail waits. Order was kept, and the waits still ran out.
