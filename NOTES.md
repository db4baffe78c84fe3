# Notes

## Open questions
SPEC.md is a short brief, so these were decided without its owner.

- **Is "an allowance over several years" a fixed term or a rolling window?** It's a rolling window here: so many lux-hours in any N years. With fixed terms, an object could be given two whole allowances back to back, on either side of a renewal.
- **Is it an outage when only one of a room's sensors is silent?** It is here, since the silent one may be the one by the window.
- **Does a cover let any light through?** Here it lets none through. A filter or a sheer cover shouldn't be reported as one.
- **Should a planned exhibition reserve light?** It doesn't here. Asking whether one fits saves nothing, so two plans for one object are each judged without the other.

## Rules that must always hold
1. An object is in one place at a time.
2. A backdated move changes where the object was, and what it's charged, from then until its next move, and at no other time.
3. A sensor outage is never charged at less than the room's declared maximum, and is always marked as an estimate.
4. An object that leaves when it's told to stays within its allowance, if the room keeps to its weekly pattern. So does one in an exhibition that was said to fit.
5. A group leaves when its most limited member must.
6. Nothing that the server has confirmed is lost, and a reading or a move that's sent twice counts once.
7. Only staff can see or change the records, and only the museum's sensors can add readings.
