# Notes

## Open questions
- **Is a wafer "clean" for a suspect that it only met after its inspection?** SPEC.md doesn't say.
  That inspection says nothing of the suspect, so here the wafer is uninspected for it, and may be
  suggested for another look.
- **Is a wafer "damaged" for a suspect that can't have scratched it,** because it was already
  scratched, or was still found clean afterward? The three counts have to add up, so it is. But it
  isn't `implicated`, and only those wafers raise a suspect's score.
- **Does handling take time?** Here it happens at one instant. If wafers join a lot while it sits in
  a carrier, the factory has to record that carrier again.

## Rules that must always hold
1. A wafer inherits the handling that happened to a lot while it belonged to that lot, and no other.
2. A wafer is never in two lots at once.
3. Each suspect's damaged, clean and uninspected counts add up to the distinct wafers it touched.
4. A wafer suggested for inspection passed through exactly one of the top two suspects, and nobody
   has inspected it since.
5. Nothing is blamed for a scratch that was found before it touched the wafer, or cleared by an
   inspection that came before it touched the wafer.
6. A suspect never ranks below one that explains no more of the damage and passed more clean wafers.
7. A report is saved whole or not at all, and sending it again doesn't count it twice.
