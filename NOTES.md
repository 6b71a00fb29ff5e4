# Notes

## Open questions for the owner
1. **Which limits apply?** SPEC.md gives none. The program uses those of ISO 8655-2:2022 for a
   single-channel air-displacement pipette at its nominal volume. They were written down without
   the standard at hand, so check them against the lab's copy before issuing certificates.
2. **How many blanks?** The program asks for one between every two readings, and adds their mean
   loss to every reading.
3. **May a blank gain mass?** The program refuses one that does, since a forgotten minus sign would
   turn the correction around. After a real gain, the technician has to weigh that blank again.
4. **Is one temperature enough?** SPEC.md asks only for the water's, so the air is taken to be at
   the same temperature, and the pipette's own thermal expansion isn't corrected for.

## Rules that must always hold
1. A pipette passes only when both its systematic and its random error are within their limits,
   and then it always passes.
2. No verdict is given before the required number of valid readings.
3. A withdrawn reading never enters any result.
4. Raising the evaporation correction never lowers a computed volume.
5. A certificate is saved only for a verdict that I confirmed, and it says what I was shown.
6. Saving a certificate never harms the ones that are already in the file.
