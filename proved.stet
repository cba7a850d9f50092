// This file is only here for its proofs. Users can't import it.
import ./laws/cluster
