# Notes

## Open questions
- **What is a "path" inside a list?** We take all of a list's items to share one, as in
  `$.items[].price`. So if the old copies vary on one item's price, that is background for all.
- **What if the old copies always agreed under one collapsed key, but not under the others?** We
  report a difference there, unless the key is an id that only one request ever had. Such a key has
  no history of its own, so it is judged by the collapsed path.

## Rules that must always hold
1. A difference on a path where the old copies always agreed is never dismissed as noise.
2. A list whose order varies is still checked for its contents. More widely, one kind of noise on a
   path never excuses another kind of difference there.
3. Summaries of separate batches merge to the same counts as one combined batch.
4. Collapsing changing keys never hides a difference under a key that keeps coming back.
5. A new version that answers as an old copy does is never a suspect.
