// All that one frame of the picture is made from.
import ./breeze { Breeze }
import ./camera { Lens }
import ./layout { Layout }
import ./week { Plan, Week }

pub data Scene { week: Week, plan: Plan, layout: Layout, breeze: Breeze, lens: Lens }
