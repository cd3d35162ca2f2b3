# Notes

## Open questions
- **Should a reply that a founder sends from another mail program count as an answer?** Here it doesn't. An autoresponder that doesn't label its mail looks just the same, and the spec says that those never count. Such a reply is shown with the conversation, which stays waiting until it's answered here or its mail is moved out of the folder.
- **Can the delivery script take a lock?** If it doesn't, nothing can stop it from delivering in the moment between the last look at the folder and the queuing of a reply. Such a message counts as having come after the reply, so its sender is still waiting.

## Rules that must always hold
1. My reply is never queued until I've been shown every message in its conversation, including my cofounder's replies.
2. While I'm answering a conversation, nobody else can start to, and nobody answers it afterward by accident.
3. When two claimed conversations join, only the earlier claim may send.
4. A draft is never lost. It stays until it's queued or one of us discards it, and either of us can pick it up.
5. A customer is waiting until one of us has read their message and queued a reply to them. An automatic reply never counts.
6. Whatever crashes, a reply is queued whole and once, or else it's still a draft.

## Other rules
- Only Message-ID, In-Reply-To and References tie delivered messages together. Subjects and dates don't. A reply that's queued here stays with the message that it follows, even if that has no ID.
- Every new message holds a reply back, even an automatic one.
- A message is shown once its text and the names of its attachments have been printed. Its text is the plain version, and the HTML too if a plain part is blank or there is none. A malformed one is printed whole. If our copy of a reply has been removed, a line that says so is shown instead.
- A reply goes to one address, with no copies: the Reply-To, or else the From, of the customer who has waited longest. Our own address is passed over, and mail that gives no other is ours. A join doesn't change that, and anyone else in the conversation goes on waiting.
- An automatic reply is one that's marked `Auto-Submitted: auto-replied`, `Precedence: auto_reply`, `X-Autoreply` or `X-Autorespond`, or is a delivery report. It never needs an answer, and a bounce doesn't reopen a conversation. Mail that's only marked as generated or bulk is a customer's.
- To dismiss mail that needs no answer, move it out of the folder.
- A message is known by its file's name, apart from the flags, and its size. If either changes, it's a new message.
- If a file in new/ or cur/ can't be read, or is a link or a pipe, nothing is listed, claimed or queued until that's mended. Hidden files and folders are ignored.
- Resuming a draft is a new claim, and comes after any that was made meanwhile. An abandoned claim doesn't beat anyone.
- A draft with no text is dropped when its author puts it down, unless the editor has left a file beside it.
- A reply that a crash interrupted is never queued later by itself. It's a draft again.
- On a terminal, an answer that was typed before new mail appeared is ignored.
