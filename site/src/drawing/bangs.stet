// What a bang's flash and its mark on the roll have in common.
import ../rules/bathroom { Bang }
import ../rules/lane { heft }
import ../sound/loose { gain_of }

// How big a bang is drawn, which grows as its sound does. A hard snap is about 1.
pub fn size_of(bang: Bang) -> F64 { heft(bang.strength) * gain_of(bang) }
