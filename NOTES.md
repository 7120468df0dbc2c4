# Notes

## Open questions
- **Two subscriptions of one endpoint match the same event. Is it posted once or twice?** Twice, since the spec counts each event and subscription. The body names the subscription.
- **Is a resend counted again?** No. It moves the delivery back to pending, which then counts by how the resend ends, even if it had been delivered before.
- **How long is the history kept?** Events arrive endlessly, so it can't be forever. A delivery is forgotten three days after it ends (`--keep`), but stays in the counts.
- **Should posts be signed?** The spec doesn't ask for it, so they aren't. A customer can only tell that a post is ours by a secret in its address.

## Rules that must always hold
1. An endpoint never gets an event until the previous one has succeeded or been given up.
2. A paused endpoint gets one probe at a time, with a wait between them, and its backlog stays put until a probe succeeds.
3. Every event and matching subscription is counted exactly once, as delivered, abandoned or pending.
4. An event that was accepted is never lost, whether the worker is drained, is killed or loses power.
5. A customer gets every event that it subscribed to, and never another account's.
6. A failing endpoint doesn't hold up the others.
