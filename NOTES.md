# Notes

## Open questions
- **What does a read receipt cover?** Here it names activities by their ids, so its meaning doesn't depend on the order that events arrive in. There's no receipt for a whole post.
- **Which is worse, a repeated digest or a lost one?** A sender that fails or is cut off may have delivered anyway. Here its activity is sent again.
- **May a mention interrupt quiet hours?** Here it may not, since the spec says that nothing is sent then.

## Rules that must always hold
1. Nothing is sent to me during my quiet hours.
2. A digest never tells me of something that I had read, or that was retracted, before it was composed.
3. I never get an empty digest.
4. A count is of distinct people, however many times each one acted.
5. My digest is held while activity goes on, but no longer than the longest wait, or the shorter one if I was mentioned.
6. I hear of everything else, and only once, unless a sender failed or was cut off.
