# Notes

## Open questions
- **How much happens at once in simultaneous mode?** The spec doesn't say. Here it's all of a
  century's changes, at all their places in the word. If it were one change at a time, no change
  could ever enable or block another in just one of the modes.
- **What if two simultaneous changes want the same sound, or the same gap between sounds?** The one
  that's written first gets it, and within one change the leftmost place does.
- **What are the "two histories"?** They're taken to be the two runs of one history file, and not
  two files.

## Rules that must always hold
1. In sequential mode, every word comes out exactly as the old module makes it.
2. A borrowed word is never affected by changes that came before its arrival.
3. After a split, a change in one dialect never alters the other.
4. In simultaneous mode, no change sees what another change of its century did, and no sound is
   rewritten twice.
5. The century and word that I'm shown are where the two histories first separate, and no word
   that separates is left out.
6. Wherever a word separates, I'm told which change enabled, blocked or overlapped which.
