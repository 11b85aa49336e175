# Notes

## Open questions
SPEC.md is a brief, so these were decided without the owner.
- **What counts as withheld?** Here, any household of which nothing is on paper: its rendering failed, it's too thick for a tray, or its printer stopped before asking for it. The reprint list is exactly those.
- **Should one failed statement hold back the household's others?** Here it does, so that a household gets one envelope.
- **How does an uncertain piece ever get resolved?** Here, a person looks for it, and says that it was found whole or has been destroyed.
- **Which envelopes are there?** Here, a letter for up to 6 sheets, a flat for up to 50, and a parcel for the rest. Sheets are printed on both sides.
- **What is postal order?** Here, ZIP code, then address, then household. There are no carrier routes, and a tray may hold several ZIP codes.

## Rules that must always hold
1. Nobody gets a page of another household's statement.
2. Nobody gets part of a statement, or an envelope that lacks one of their household's statements.
3. No tray holds more sheets than its limit.
4. Every household is listed exactly once, as confirmed, withheld or uncertain, and confirmed only on the word of its printer or of a person.
5. A piece that may be on paper is never printed again unless a person says it was destroyed, even after a kill or a power cut.
6. Each piece goes to the printer for its envelope, and each tray is in postal order.
