# Notes

## Open questions about the spec
SPEC.md is a brief, so these are decisions that the owner may want to change.
- **What is "close together"?** A wish names one landmark, and counts others within some steps of it. So three ruins close together are `a ruin with 2 other ruins within 8`, and two of them may be 16 apart.
- **Is the world generator frozen?** It has no version number. Changing it would change every world, and spoil seeds and positions that people have kept, so treat it as frozen.

## Rules that must always hold
1. Every seed I'm shown meets all my wishes when its world is generated normally.
2. No seed that would have matched is thrown away early, by its low bits or by any later check.
3. If I stop a search and resume it, I get exactly the seeds of one unbroken run: none lost, none twice.
4. The same search gives the same seeds in the same order on any machine, however its checks were timed and ordered.
5. A seed gives the same world every time.
