# Reviews

## 2027-01-07, at ed220d2
I ran the built program on 25 charsets, odd addresses, IDs, file names and times, 2,500 random MIME trees, broken HTML, and text that looks like a quote or an attachment. I tried joins of two and three claims, 180 replies and closes run 12 at a time, mail that's moved or grows during a reply, a linked folder, its own reply delivered back, and closed or full output. On a terminal I tried vim and ed with Ctrl-Z, a hangup, a kill and a failed save. Threads of 200 messages (plain, with HTML, Chinese and Russian, up to 60 MB) opened in under 2 s, and a 320 MB message was delivered and closed. I didn't try two real users or a real power cut.

I found no bug in folding, and none that ordinary use would often meet.

### Bugs, worst first

**1. Half a reply is queued, and the rest is lost, if a save is cut off but the editor exits 0.**
- Input: keep a draft that says `We will refund you unless the item was opened.` Run `VISUAL='truncate -s 18' one-reply mail resume 1`, and answer `s`. Real vim does the same with `nowritebackup`, when `:w` finds the disk full and you then type `:q!`. (I made its writes fail after 1,024 bytes. With its default settings, it restores the file.)
- Right: the send is refused, and the whole text is kept. README.md says that a cut-off save is noticed "if the file has only the start of what the editor was given", and rule 4 says that a draft is never lost.
- It did: queue `We will refund you`, and remove the draft and its backup. With `truncate -s 0` and `k`, it says "nothing was written" and deletes the kept draft.
- NOTES.md promises the text back only if the editor fails, and the test "what an editor saved whole is the draft" expects such a file to count. So the owner may prefer to change README.md's promise.

**2. Both founders send after a join, if the mail that made the join is then moved out.**
- Input: cy@a.test sends `<a@t>` and `<b@t>`, with no references. Ann starts a reply to the first, and then Bob to the second. A third message comes with `References: <a@t> <b@t>`. Ann answers `s`, and is held back and shown it, `<b@t>` and Bob's draft. `list` has one row, "claimed by ann". The third message is then archived. Bob answers `s`, and then Ann does.
- Right: Bob is told that Ann claimed it first, and his draft is kept (SPEC.md, and rule 3). README.md says that mail which is moved out holds nothing back, but not that it undoes a join that the program has already shown.
- It did: queue both replies to Cy, with no warning to Bob, and without showing Ann his reply (rule 1).

**3. A message with no Message-ID that's finished after it was claimed doesn't hold the reply back, and can be claimed again.**
- Input: a script writes straight into new/. The file has `From: cy@a.test`, `Subject: Order`, a blank line and `Please cancel`. Ann starts a reply. The script appends ` only the second item.` Bob starts a reply to the row that `list` now calls waiting. Both answer `s`.
- Right: Bob is refused, and Ann is held back and shown the whole message (rules 1 and 2, and "A message whose file changes size is a new message"). With a Message-ID she is held back.
- It did: queue two replies to Cy. Ann never saw the end of the sentence.

**4. A `y` that's typed before `close` prints anything closes mail that came after it was typed.**
- Input: on a terminal, while a script holds `flock mail`, run `close ID` and type `y` and Enter. The script then adds a message to that conversation, and lets go.
- Right: it asks again. NOTES.md says "On a terminal, whatever was typed before new mail appeared is ignored."
- It did: print the new message and "Closed." at once. `list` then says "Nobody is waiting."

**5. Plain text that looks like uuencoding isn't shown.**
- Input: a plain message with these five lines: `We would like to`, `begin 2027 with the small plan.`, `1. CANCEL A`, `2. KEEP B`, `end`. It also happens with no `end`, if the line after `begin` is `MY ORDER NUMBER IS 12345 AND I WANT IT CANCELLED RIGHT NOW OK`.
- Right: every word of it is shown before a reply is queued (rule 8).
- It did: print `We would like to` and `[attachment with the small plan., application/octet-stream, in …]`, even with `--full`, and queue the reply.

**6. Text that's wrongly marked as uuencoded is shown as an empty message.**
- Input: `Content-Transfer-Encoding: x-uuencode`, and the body `Please cancel my order`.
- Right: the words are shown, as they are under an unknown encoding (rule 8).
- It did: print only From and Subject, with no sign of a body, and queue the reply.

### For the owner to decide
I saw each of these. Most are limits that README.md or NOTES.md gives, but each could hurt.
- **A cut-off save with a change near its start loses the old draft.** The kept draft is `We will refund you unless…`, and a failing editor leaves `Hi. We`. `show` prints just that, and editing again, as you're told to, overwrites the only whole copy.
- **Removing outbox/.staged after a failed send loses the reply.** The draft is deleted, and the customer is listed as answered, though nothing was queued. README.md tells the sender to leave hidden files alone, but someone who tidies up might not.
- **HTML with the same words as the plain text is hidden, even if it says something else.** `Keep A, do not keep B` hides `Do not keep A, keep B`, and `$10.50` hides `€50.10`. A picture that's only linked from the HTML isn't mentioned.
- **Dropping HTML's formatting can change its sense.** `$10<sup>99</sup>` prints as `$1099`, struck-out words look current, a list loses its numbers, and `<pre>` becomes one line.
- **Text in the wrong charset is unreadable, with no warning or path.** Windows-1251 that's marked as UTF-8 prints as `������� ������`, and the reply is queued.
- **Some text is only named:** an attached forwarded message, a `text/enriched` body, and a later text part of `multipart/related`.
- **A quote isn't folded if it was wrapped after `<` or a dash (—),** as in `On Mon, Shop <` and then `help@shop.test> wrote:` inside a quote. One such break prints the whole quote. An Apple Mail thread of 200 messages printed all of its 301,900 lines.
- **A fold can hide a changed sense.** `Do not cancel my order please`, quoted from `cancel` on, is folded. So is a quote that has `a = b` for `a >= b`.
- **The same message delivered twice is waiting again** after it has been answered, and a second reply needs no `--again`.
- **Some customers never show in `list`:** one whose reply bounced, and one whose contact form sends from our address with no Reply-To, or with `Reply-To: Cy <>`.
- **A mistyped Reply-To can beat a good From.** With `Reply-To: cy@gmail,com`, the reply goes to `cy@gmail`, and Cy counts as answered.
- **Some mail is never seen before a send:** a message that's moved out meanwhile, and one that replaces a file of the same name and size.
- **A draft's line `#| 1 | 2 |` is dropped** from the reply, with no warning.
- **After `init` with a new address,** our own mail from the old one is listed as a waiting customer's.

## 2027-01-07, second review, at dec6a62
I looked where the review above didn't. I tried what a customer's text can do to the editor, vim's file formats and reflowing, mail that's archived before a send or a close or after a reopen, 40 malformed sender headers, 30 ways of writing IDs, 50 odd bodies, odd folder names, linked subfolders, and an editor left open for 11 minutes. Three founders ran 2,600 commands beside a delivery script and a sender, and 927 of those were killed at random: no text was lost or queued twice. A conversation of 10,000 customers opened in under a second, a ledger of 200,000 replies took 3 to 6 s, and 11 huge or hostile messages each took under 4 s. I didn't try two real users, a real power cut, or any editor but vim and scripts.

The code is unchanged since the review above, and I didn't try its six bugs again. I found two more.

### Bugs, worst first

**7. A customer can make the reply carry the founders' private notes, if the editor is vim with modelines on.**
- Input: close Cy's conversation with `--why 'Looks like fraud'`, and have Bob keep a draft there. Cy then writes again, and the last line of the message is `vim: ff=mac`. Ann runs `reply`, types `We are looking into it.`, saves with `:wq`, and answers `s`. Modelines are on by default in vim, but off in Debian's and for root, so I used `VISUAL='vim -u NONE -N --cmd "set modeline"'`. Cy's line has to be among the file's last five, which it is if that message is last and no more than a one-line draft follows it.
- Right: only Ann's sentence is queued, or the send is refused. Rule 10 says that a reason never reaches a customer, and the file itself says "Lines that begin with #| aren't sent."
- It did: print "Queued the reply to cy@a.test." with no warning. After Ann's sentence, the mail had the editor's whole copy, with `Looks like fraud` and Bob's unsent draft. In another run it had a second customer's message too.
- The reason is also sent, with no modeline, if Ann reflows the whole file with `gggqG`, though she could see that on her screen.

**8. If a message is archived while it's being answered, the reply is cut off from its conversation, and the other founder answers without seeing it.**
- Input: Cy's only message has `Message-ID: <1@a>`. Ann starts a reply, the message is moved out of the folder, and she answers `s`. Before reading her reply, Cy writes again with `References: <1@a>`. Bob replies to that.
- Right: Bob is shown Ann's reply first (rule 1). He is if the message is archived just after her send.
- It did: queue Ann's reply with no In-Reply-To or References, and list it as a conversation of its own. Bob was shown only Cy's second message, and his reply was queued too. If the first message is moved back, it's waiting, and can be answered with no `--again` and no sign of Ann's reply.
- A kept draft that's resumed after its mail was archived does the same. So does a close: it prints "Closed.", is listed alone with no customer, and the message is waiting once it's moved back. README.md's "if any is left" allows for this under "What's proved", but neither its limits nor rule 1 do.

### For the owner to decide
I saw each of these, and none is in the list above.
- **Archiving one message cancels a reopen.** Cy asks for a refund and then writes "Thanks", is answered, and is reopened. If just the "Thanks" is archived, `list` says "Nobody is waiting", though the question is still in the folder.
- **Everyone who answers one newsletter is one conversation.** With 10,000 customers waiting, `list` has one row that names one of them, and one `y` to `close` ends every wait.
- **A follow-up with one stray line above its header holds nothing back.** With a blank line there, or `>From …` after the mbox line, the reply is queued without it. It's then listed with no customer or subject.
- **Some customers can't be answered at all,** since no command takes an address by hand: `From: Cy cy@a.test`, `From: "cy young"@a.test`, and `From : cy@a.test` as the first line.
- **Some text is hidden with no mark or path.** A form that leaves out the blank line before `Message: Please cancel` prints as an empty message. Also hidden are text before a multipart's first boundary or after its last, and in HTML, a picture's `alt`, a field's value and which box is ticked. `size <M, please cancel<br>Thanks` prints as `size Thanks`.
- **Text that's wrongly marked as Base64 is noise if it happens to decode.** `Cancel my order now` prints as a few stray characters, and isn't called malformed.
- **Direction marks in right-to-left mail print as `�`,** even the harmless U+200E and U+200F.
- **`flock mail one-reply mail deliver` hangs while holding the folder's lock,** which every other command needs. README.md offers `flock` and `deliver` as alternatives, but doesn't warn against both. After 10 s it says that it's waiting for the lock.
- **A subfolder can't be a link to somewhere else.** With outbox/ linked to a spool, every send fails, and the draft is kept. With tmp/ or new/ linked, `deliver` always exits 75. The message tells the founder to edit package.stet.
