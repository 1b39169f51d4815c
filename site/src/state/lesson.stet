// The town that's on show, and the policy that it lives under.
import ../rules/census { Town }
import ../rules/tax { Policy }
import ../rules/towns

pub var policy = Policy.tax(0)

pub live town = Town(towns.millbrook)
pub live people = @town.parade.people()
pub live rate = @policy.rate_in(@town.parade)
pub live payout = tax.redistribute(@town.parade, @rate)

pub fn enact(chosen: Policy) { @policy = chosen }
