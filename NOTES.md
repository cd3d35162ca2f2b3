# Notes

## Open questions
- **Should a reply that a founder sends from another mail program count as an answer?** Here it doesn't. An autoresponder that doesn't label its mail looks just the same, and the spec says that those never count. Such a reply is shown with the conversation, which stays waiting until it's answered here or its mail is moved out of the folder.
- **Can the delivery script take a lock?** If it doesn't, nothing can stop it from delivering in the moment between the last look at the folder and the queuing of a reply. Such a message counts as having come after the reply, so its sender is still waiting.

## Rules that must always hold
1. My reply is never queued until I've been shown every message in its conversation, including my cofounder's replies.
2. While I'm answering a conversation, nobody else can start to, and nobody answers it afterward by accident.
3. When two claimed conversations join, only the earlier claim may send.
4. A draft is never lost. It stays until it's queued or one of us discards it, and either of us can pick it up.
5. A customer is waiting until one of us has read their message and queued a reply to them. An automatic reply never counts.
6. Whatever crashes, a reply is queued whole and once, or else it's still a draft.
