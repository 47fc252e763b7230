// Strips for One Cloth shares a kente order among a workshop's weavers, and plans its sewing.
//
// What must never happen, and what stops it:
// - The master's design is altered. `State.rules` refuses that.
// - A weaver is given a target outside the master's range, or one that adds to the drift. The
//   claims on `targets.remaining` and `sheets.sheet` rule that out.
// - A strip is credited to someone who didn't weave it, freed by another weaver, or claimed by
//   someone who doesn't know its patterns. `State.rules` refuses that.
// - A dismissed weaver changes a strip that's still in their name. `State.rules` refuses that too.
// - A piece comes back altered, as another strip or without a master, or the strip that it
//   displaces is lost. `State.rules` refuses that as well.
// - A piece's number changes, or a plan names the wrong piece. `State.rules` refuses that, and the
//   claims on `plan.make` rule out the second.
// - A measurement is saved differently from how it was reported. The claims on
//   `measuring.change_block` rule that out.
// - A piece that was brought back is changed by a request that doesn't name it. The claims on
//   `change_block` rule that out, and `State.rules` keeps such a piece
//   marked.
// - A measurement is lost, other than by its weaver's correcting it or taking it back.
//   `State.rules` refuses that.
// - A plan alters the sequence of patterns, drops or repeats a strip, approves a seam that's out of
//   tolerance, or marks one wrongly. The claims on `plan.make` and `seams.fit` rule that out.
// - A plan is worse than the design's own order. The claims on `plan.make` rule that out too.
// - A strip is shifted beyond the stagger, or a step exceeds the tolerance. The claims on
//   `plan.make` rule that out, and `State.rules` refuses such a plan.
// - Someone other than a master sets a stagger. `State.rules` refuses that.
// - A stagger makes for more doubtful seams. `plan.stagger_never_hurts` rules that out.
// - A plan is issued that isn't true to its order's strips, or it, one of them or its stagger
//   changes afterward. `State.rules` refuses that.
// - Someone other than a master closes or reopens an order, or a closed one's strip is claimed.
//   `State.rules` refuses that.
// - An outsider sees an order. Each handler names a role, as the limits in package.stet require.
// - Someone gets a role without the master. Those limits refuse that too.
// - A request makes a master, or leaves the workshop without one. `State.rules` and those limits
//   refuse that, and the claim below rules out a promotion.
// - A password is changed by someone who neither owns it nor is a master who outranks its owner.
//   `members.as_staff` refuses that, and the limits allow no wider permission.
// - An old password or token outlives a new password. server/members ends them in the same change.
// - A new password changes a role, or anyone's patterns, strips or credit. The claims on its two
//   handlers rule out the first, and neither one touches the State.

import cores
import settings
import system
import server/auth
import server/config
import server/http
import server/members
import server/saved_state
import ./access
import ./accounts
import ./orders
import ./people
import ./sewing
import ./state { database, number_old_pieces }
import ./weaving/claiming
import ./weaving/measuring
import ./weaving/setting_aside
import ./weaving/sheets

claim before members.set_role(_, _, role, _, _) { role < access.master_role }

fn add_routes(edit router: http.Router<Text>) {
  accounts.add_routes(edit router)
  people.add_routes(edit router)
  orders.add_routes(edit router)
  sheets.add_routes(edit router)
  claiming.add_routes(edit router)
  setting_aside.add_routes(edit router)
  measuring.add_routes(edit router)
  sewing.add_routes(edit router)
  router.health("/healthz", () => true)
}

fn sign_in(request: http.SignInRequest) -> auth.SignIn<Text> {
  members.identify_caller(request, database.members())
}

fn main() {
  system.private_file_modes()  // so that this machine's other users can't read what it saves
  host = settings.host("HOST") else "127.0.0.1"
  port = settings.port("PORT") else 8080
  http_config = http.Config {
    max_body: 65_536,
    staff_role: access.master_role,
    logged_params: ["id"],
  }

  // Check the settings first, since opening the data may upgrade it, and that can't be undone.
  http_config.validate(host)
  with saved_state.Store = database.open() {
    number_old_pieces()

    // This adds nobody, and changes nothing, if the name has been used before.
    role = access.next_master_role(database.members().list().items)
    members.add_admin_from_env("MASTER_NAME", "MASTER_PASSWORD", database, role)
    cores.each(config.core_count(port), _ => {
      http.serve(
        host,
        port,
        http_config,
        sign_in,
        http.coded_errors,
        add_routes,
        store: database.upkeep(),
      )
    })
  }
}
