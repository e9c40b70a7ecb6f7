// The first screen.
import ./layout { Shell }

view HomeScreen() at "/" in Shell { <h1>"Whose folder is this?"</h1> }
