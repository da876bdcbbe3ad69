// The package's promises from end to end, with a file for each subject. They're only here for their
// proofs. They build on the claims of `plan`, in src/planning.stet.

import ./proved/pages
import ./proved/secrecy
import ./proved/two_stages
