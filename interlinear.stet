// Reads interlinear field notes, and rewraps them for printing.

import ./booklet
import ./reading
