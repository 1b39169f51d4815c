// The town that's on show, and the policy that it lives under. The town is kept in the address, so
// a link shares it, and Back returns to the one before.
import json
import router
import ../rules/census { Census, Town }
import ../rules/tax { Policy }
import ../rules/towns

pub var policy = Policy.tax(0)

live linked = json.try_decode<Census>(router.fragment())
pub live has_broken_link = @linked is none and not router.fragment().is_empty()

pub live town = Town(@linked else towns.millbrook)
pub live people = @town.parade.people()
pub live rate = @policy.rate_in(@town.parade)
pub live payout = tax.redistribute(@town.parade, @rate)

pub fn visit(chosen: Census) { router.step("#{json.encode(chosen)}") }

pub fn enact(chosen: Policy) { @policy = chosen }

task begin_each_town_untaxed {
  restart on @town.census

  @policy = :tax(0)
}
