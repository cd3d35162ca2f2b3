# Notes
Where a rule names a limit, that's a heading under "Limits" in README.md, and the rule holds apart from what's listed there.

## Rules that must always hold
1. My reply is never queued, and my close is never made, until I've been shown every message in its conversation, including automatic ones, my cofounder's replies and every close and reopen. On a terminal, whatever was typed before new mail appeared is ignored. See the limit "Mail that you may not be shown before you send or close", which covers early typing.
2. To be shown a message is to be shown every word of its plain and HTML text. See the limit "Text that's hidden or changed".
3. A quote is folded only if I've been shown its words, in that order, in an earlier message. Folding changes only what's printed, and every line outside a quote is printed in its place, just as `show --full` prints it. See the limit "Quotes".
4. While I'm answering or closing a conversation, nobody else can start to or reopen it, and nobody answers it afterward by accident. When two claimed conversations join, only the earlier claim may send or close. See the limits "Mail that you may not be shown before you send or close" and "Who is listed as waiting".
5. A customer is waiting until one of us has read their message, and has queued a reply to them or closed the conversation. An automatic reply never counts. After a reopen they're waiting until the next reply or close, whatever the clock does. See the limits "Who is listed as waiting" and "Customers who are joined or wrongly addressed".
6. A draft is never lost, and closing or reopening never takes one away. It stays until it's queued or one of us discards it, and either of us can pick it up. See the limit "Looking after the folder".
7. A failed edit loses no text, and nothing is queued until an edit ends well. See the limit "Saves that are cut off".
   - An editor that was given some text has failed, whatever its exit code, if it leaves only the start of its file, either empty or stopping inside a line of that text. A save that stops just before a line break isn't inside a line, but one that has zeros for the rest of the text is cut off. An edit that's still under way hasn't failed.
   - If an editor fails or is interrupted, and leaves nothing or just the start of the text that it was given, `show` and the editor get that text back. A draft that ends in zero bytes is never queued either, though its text may be new, and then nothing is brought back.
   - The text from before each failed or interrupted edit is kept until an edit ends well, and is never sent by itself. Each is printed once, oldest first, wherever its draft is, and at the top of that draft's own editor's copy. It's left out if it's one unbroken passage of the draft.
8. Closing and reopening never send anything, and their reasons never reach a customer. Nothing that a customer writes can get a reason or another draft sent. See the limit "Private notes in the editor".
9. Archiving never shrinks a claim. It keeps all the mail that its author has been shown under it, and so does a kept draft, even one that lost. Its reply or close holds the whole conversation together, and the reply has the references that it would have had. A message that's moved back counts as answered or closed only if the author was shown it under that claim. For an older version's draft, see the limit "Looking after the folder".
10. Whatever crashes, a reply is queued whole and once, or else it's a draft again, and is never queued later by itself. A close or a reopen happens whole or not at all.
11. `deliver` exits 0 only if the message is stored, and never turns one away for good because a file failed.

## Other rules

### Conversations and claims
- Only Message-ID, In-Reply-To and References tie delivered messages together. Subjects and dates don't. An ID needs angle brackets or an @, and a message whose header can't be read is a conversation by itself. A reply that's queued here stays with the message that it follows, even if that has no ID, and a close or a reopen stays with the messages that it's about and those that share their IDs.
- Mail is in the order of its files' times, which also decides who wrote last. A close or a reopen is printed at its own time, but never before what its conversation had by then, nor after a later reply, close or reopen. So mail that comes later with an old file is printed above it.
- Resuming a draft is a new claim, and comes after any that was made meanwhile. An abandoned claim doesn't beat anyone, and nor does a close that's declined or killed.
- "Held back" counts a close or a reopen as a message.

### Customers
- A reply goes to one address, with no copies: the Reply-To, or else the From, of the customer who has waited longest. A join doesn't change that, and anyone else in the conversation goes on waiting.
- Our own address is passed over, and mail that gives no other is ours. An address that mail can't be sent to is passed over too, even one with no @. If that leaves none, the message is waiting, even if its From is ours, and `reply` is refused.
- An automatic reply is one that has `Auto-Submitted: auto-replied`, `Precedence: auto_reply`, `X-Autoreply` or `X-Autorespond`, or is a report (`multipart/report`), such as a bounce, a read receipt or an abuse report. The two X- fields don't count if their first word is `no`, `false`, `off` or `0`, in any case. An automatic reply never needs an answer. Mail that's only labeled as generated or bulk is a customer's.
- To `reopen`, a customer is waiting if any message of theirs is, and all of a conversation's mail with no address is one customer's.
- The refusal to write to a closed customer names whoever closed their mail last. Once a reply has gone to them since, it names nobody.

### What's printed
- A message is shown once its text and the names of its attachments have been printed. Its text is every plain version, and the HTML too if a plain part is blank or missing, or if the HTML has a word that no plain part has. HTML is followed by its source if it breaks off. Plain text is printed as it stands, even a uuencoded block. A message is printed whole, as malformed, if its text is damaged Base64, or is labeled as uuencoded and isn't just one sound block. If our copy of a reply has been removed, a line that says so is shown instead.
- In comparing HTML with plain text, a word is a run of letters or digits, with their accents, compared without case. Link addresses and `[picture]` don't count, but a title does, and so does whatever follows the last whole tag of HTML that breaks off. HTML that's damaged Base64 is always shown.
- A folded quote has the same case and punctuation as its passage. The passage may be in a message's own quotes or printed header fields, or in a malformed message, but not in a draft or a reason. When I'm held back, all that I've been shown since my claim counts as earlier, whatever its time.
- In comparing a quote, any run of spaces, line breaks and `>` is one gap. A gap makes no difference after a hyphen or a slash, or beside a character that needs no space around it, as in Chinese, Japanese, Korean or Thai. A quote with no words is folded in any message but the first.

### Drafts
- A draft's lines may end in LF, CR LF or CR, and each is sent as a plain line break.
- A draft with only spaces or invisible characters isn't queued. One with no text is dropped when its author puts it down, unless the editor has left a file beside it.

### The folder
- Empty input makes `deliver` exit 1 even if the folder isn't set up. If a file fails after the message has reached new/, it still exits 75, so a retry may deliver that message twice.
- A message whose file changes size is a new message.
- If a file in new/ or cur/ can't be read, or is a link or a pipe, nothing is listed, claimed or queued until that's mended. Hidden files and folders are ignored.
- If the ledger is removed or an older one is restored, the drafts that it lacks stay in one-reply/drafts, but aren't listed. The closes and reopens that it lacks are undone.
