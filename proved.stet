// The theorems that README.md relies on, beyond the claims on `plan` and `write_gaps`. Each is in
// theorems/, with the terms that it's stated in. The lemmas that only help to prove them are in
// proofs/.

part theorems/roads, theorems/marks, theorems/splits, theorems/danger
part proofs/roads, proofs/splits, proofs/danger

import ./choices
import ./dips
import ./patches { Load, Patch, Rules }
import ./spans
import ./straightedge
import ./survey { Mark, Side, Survey }
