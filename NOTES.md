# Notes

## Open questions about the spec
- **Which wedding site?** None is named, so import.csv is a general sheet: a line for each guest, with a party number and a yes/no column for each event.
- **What if two lists give one person different events?** They get each event that a row invites them to, unless another row rules it out (as "dinner only" does), and the couple is asked. An invitation can be added later, but not taken back.
- **What does a row without events mean?** Nothing, unless `--default` says. Its guests wait outside the import, with a question.
- **Is the same name on two lists one person?** Only with more evidence, or the couple's answer. Until then both are imported, each with their own row's events, so a headcount may be too high.

## Rules that must always hold
1. Nobody gains or loses an event because of how they were grouped. Everyone in a party has exactly the party's events.
2. Nobody is invited to an event that no row gives them, or that a row of theirs rules out.
3. Each event's headcount equals its distinct named guests plus its unnamed places.
4. A reply for two from a household of four is never assigned to particular people by guesswork.
5. Each invited household gets one mailing label, however many parties it's divided into.
6. No row vanishes: its guests are in the import, or a question says why not.
7. The lists are never changed, and an answer that the couple has typed is never lost.
