// A player as the referee judges them, whether they came from a score, a tab or the solo.
import ./kit { Kit }
import ./performance { Performance }

// Only a tab's players have kits. In a score, each beat is its own drum's letter.
pub data Player { name: Str, beats: read Performance, kit: read Kit? = none }
