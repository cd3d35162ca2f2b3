# Notes

## Open questions
- **Should a reply that a founder sends from another mail program count as an answer?** Here it doesn't. An autoresponder that doesn't label its mail looks just the same, and the spec says that those never count. Such a reply is shown with the conversation, which stays waiting until it's answered here or its mail is moved out of the folder.
- **Can the delivery script take a lock?** If it doesn't, nothing can stop it from delivering in the moment between the last look at the folder and the queuing of a reply. Such a message counts as having come after the reply, so its sender is still waiting.
- **Should a bounce reopen a conversation?** Here it doesn't, so a customer whose reply never arrived is listed as answered.
- **Does a contact form send from the support address with no Reply-To?** Such mail is taken for our own, and only `list --all` has it. Listing it as waiting would list every unlabeled acknowledgment too.
- **Can the delivery script reuse a file's name, or a sync tool rename one?** A new message with the name and size of another is taken for it, and may never be listed or shown. An answered message that's renamed, or delivered again, is waiting again. Knowing messages by their contents would mend both, but each command would have to read all the mail.
- **Should mail that's moved out of the folder while I write still hold my reply back?** Here it doesn't, since moving mail is how it's dismissed. So if my cofounder archives a new message before I send, I never see it.
- **Should a line of my own that begins with `#|` be sent?** It's taken for the editor's copy of the conversation, and dropped from the reply and the draft. Only the note at the top of that copy says so.

## Rules that must always hold
1. My reply is never queued until I've been shown every message in its conversation, including my cofounder's replies.
2. While I'm answering a conversation, nobody else can start to, and nobody answers it afterward by accident.
3. When two claimed conversations join, only the earlier claim may send.
4. A draft is never lost. It stays until it's queued or one of us discards it, and either of us can pick it up.
5. A customer is waiting until one of us has read their message and queued a reply to them. An automatic reply never counts.
6. Whatever crashes, a reply is queued whole and once, or else it's still a draft.
7. A reply that's known to be cut off is never queued, and its text isn't lost.
8. Before my reply is queued, I've been shown every word of each message's plain and HTML text.
9. `deliver` exits 0 only if the message is stored, and never turns one away for good because a file failed.

## Other rules
- Only Message-ID, In-Reply-To and References tie delivered messages together. Subjects and dates don't. An ID needs angle brackets or an @, and a message whose header can't be read is a conversation by itself. A reply that's queued here stays with the message that it follows, even if that has no ID.
- Every new message holds a reply back, even an automatic one.
- A message is shown once its text and the names of its attachments have been printed. Its text is every plain version, and the HTML too if a plain part is blank or missing, or if the HTML has a word that no plain part has. HTML is printed without its formatting, even a strike-through, and is followed by its source if it breaks off. A forwarded message that's attached is only named. A malformed message, or one whose text is damaged Base64, is printed whole. If our copy of a reply has been removed, a line that says so is shown instead.
- A word is a run of letters or digits, with their accents, compared without case. Link addresses and picture marks don't count, but a title does, and so does whatever follows the last whole tag of HTML that breaks off. HTML that's damaged Base64 is always shown.
- A reply goes to one address, with no copies: the Reply-To, or else the From, of the customer who has waited longest. A join doesn't change that, and anyone else in the conversation goes on waiting.
- Our own address is passed over, and mail that gives no other is ours. An address that mail can't be sent to is passed over too, even one with no @. If that leaves none, the message is waiting, even if its From is ours, and `reply` is refused.
- An automatic reply is one that's marked `Auto-Submitted: auto-replied`, `Precedence: auto_reply`, `X-Autoreply` or `X-Autorespond`, or is a report (`multipart/report`), such as a bounce, a read receipt or an abuse report. In the two X- fields, a first word of `no`, `false`, `off` or `0`, in any case, isn't a mark. An automatic reply never needs an answer, and a bounce doesn't reopen a conversation. Mail that's only marked as generated or bulk is a customer's.
- Empty input makes `deliver` exit 1 even if the folder isn't set up. If a file fails after the message has reached new/, it still exits 75, so a retry may deliver that message twice.
- To dismiss mail that needs no answer, move it out of the folder.
- A message is known by its file's name, apart from the flags that follow `:2,`, and its size. If either changes, it's a new message.
- If a file in new/ or cur/ can't be read, or is a link or a pipe, nothing is listed, claimed or queued until that's mended. Hidden files and folders are ignored.
- Resuming a draft is a new claim, and comes after any that was made meanwhile. An abandoned claim doesn't beat anyone.
- A draft with no text is dropped when its author puts it down, unless the editor has left a file beside it.
- If an editor fails or is interrupted, and leaves nothing or just the start of the text that it was given, `show` and the editor get that text back. A draft that ends in zero bytes counts as cut off too, though its text may be new, and then nothing is brought back. Other damage isn't noticed.
- A draft with only spaces or invisible characters isn't queued.
- If the ledger is removed or an older one is restored, the drafts that it lacks stay in one-reply/drafts, but aren't listed.
- A reply that a crash interrupted is never queued later by itself. It's a draft again.
- On a terminal, whatever was typed before new mail appeared is ignored.
