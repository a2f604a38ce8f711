# Notes

## Open questions
- **Is "reader waiting" a total?** It's taken as one: four readers who each wait half a second have spent two seconds. So a long queue ends an attempt sooner than a short one.
- **When does a spent allowance come back?** SPEC.md doesn't say. The folder has one allowance, and what an attempt costs counts against it for a window of time after the attempt ends.
- **Does the allowance stop maintenance that has begun?** No, since that could leave the data half changed. What readers wait meanwhile is charged to the allowance, and so holds back the next attempt.

## Rules that must always hold
1. Maintenance never runs while a reader does.
2. Maintenance never kills a reader, or sends it any signal.
3. An attempt stops holding readers back once its allowance of their waiting is spent.
4. Administrators share one allowance, so several of them can't keep readers waiting longer than one could.
5. A dead maintenance command never leaves the gate closed.
6. Every attempt is reported, and an abandoned one says who spoiled it.
