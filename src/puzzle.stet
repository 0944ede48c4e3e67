// What the columnist sets, and what a reader sends in.

import ./plan { Step }
import ./props { Prop }

pub data Puzzle { props: List<Prop> }

pub data Letter { steps: List<Step> }
