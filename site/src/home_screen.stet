// The first screen.
import ./layout { Shell }

view HomeScreen() at "/" in Shell { <h1>"Your visits"</h1> }
