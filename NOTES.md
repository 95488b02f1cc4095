# Notes

## Open questions about the spec
- **Is "flexible" the same as "not confirmed"?** The spec moves "only those who said they were flexible", and also turns a person away only if no rearrangement of "the unconfirmed ones" would help. Both hold only if those are the same people, so here they are: each signup ends with a choice between flexible and confirmed, which has no default.
- **Can a confirmation be taken back?** The spec says that confirmed appointments never move, so it can't. The way out is to cancel the appointment and sign the person up again.

## Rules that must always hold
1. Nobody is placed outside the times that they said they were free.
2. Nobody is placed in front of the wrong backdrop.
3. Each slot holds one person, so no two appointments overlap.
4. A confirmed appointment never moves.
5. A person is turned away only when no rearrangement of the unconfirmed people would make room.
6. Nobody loses their appointment to make room for someone else.
7. Nothing changes until its preview is accepted, and what's saved is what the preview showed.
