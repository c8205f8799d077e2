# Notes

## Open questions
- **What if nothing can finish before the next visit?** The spec says that a bed finishes before
  someone is *next* there, so the printer stays idle until that visit has passed, and with no visit
  planned it prints nothing. A part that's longer than every gap between visits waits until someone
  cancels one. Would the club rather let such a bed run on to a later visit?
- **Can two assemblies share a part?** For now a part belongs to one assembly. A bracket that two
  assemblies use is submitted under each, and a spare of one doesn't count for the other.

## Rules that must always hold
1. Parts on a bed never overlap, and never cross its margins.
2. Every part on a bed uses the material that the printer has loaded.
3. A bed finishes by the time that someone is next there to unload it.
4. Good, printing and waiting copies add up to the number ordered. Only a failed piece is queued
   again, and only once.
5. A superseded design never counts toward a finished assembly.
6. A printer never gets a new bed while a piece on its last one hasn't been acknowledged.
7. What the server has confirmed isn't lost, even if the power fails.
