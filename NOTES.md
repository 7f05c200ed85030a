# Notes

## Open questions
- Does a stray car spoil the train that it joins? Here it does, unless it comes after all of that train's own cars. Its own train can't be completed either.
- Does a completed train leave? Here it stays until the shift ends, so a track only ever gets shorter.

## Rules that must always hold
1. A switch never moves while a car is on it.
2. Each car follows the setting that it finds, and never jumps to another track.
3. Damage is decided by the difference in speed at contact, and nothing breaks at a walking pace.
4. Coupled cars keep their exact order of arrival.
5. No car passes through another, or through the engine at the end of its track.
6. No car is lost, and the list at the end of the shift tells the truth about each one.
7. Every shift comes to an end, and a careful player can finish it without a fault.
