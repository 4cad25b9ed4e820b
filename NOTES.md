# Notes

## Open questions about the spec

- **May a location between two surveyed profiles have a result?** We say yes. Its ground is blended
  from those two profiles, only over the offsets that both cover, and its row says `interpolated`.
  `--max-gap` limits this, and `--max-gap 0` forbids it. Ground is never extended past a survey.
- **What if only one side of the road finds the ground?** The spec asks for either a result or a
  reason, so that location gets a reason and no stakes. `--side` asks for the good side alone.
- **Does every piece end at the ground?** Only slopes, shelves and pieces marked `until ground` do.
  A lane on a hillside has to pass from cut to fill, so the others keep their size.

## Rules that must always hold

1. A slope ends where it first meets the ground, even if it only touches it.
2. No stake is invented. Each one is on the ground, within the surveyed profile.
3. Every location that I ask for appears exactly once, with either a result or a reason.
4. Cut and fill are the areas between the section and the ground, and never cancel each other.
5. The branch that's printed is the one that placed the stake.
6. A mistake in a section or a survey is reported, and never hangs or crashes the command.
