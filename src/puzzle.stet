// What the columnist sets, and what a reader sends in.

import ./house_rules { HouseRules }
import ./plan { Step }
import ./props { Prop }

pub data Puzzle { props: List<Prop>, rules: HouseRules = HouseRules {} }

pub data Letter { steps: List<Step> }
