// Strips for One Cloth shares a kente order among a workshop's weavers, and plans its sewing.
//
// What must never happen, grouped by what stops it.
//
// `State.rules` refuses a change in which:
// - the master's design is altered;
// - someone other than a master enters, closes or reopens an order, sets a stagger, records
//   patterns, sets a piece aside or brings one back, or issues or withdraws a plan;
// - a strip is claimed in a closed order, or by someone who doesn't know its patterns;
// - a piece is credited to someone who didn't weave it, freed by another weaver, or changed by one
//   who has been dismissed;
// - a measurement is lost, other than by its weaver's correcting it or taking it back;
// - a piece comes back altered, unmarked or as another strip, or the one that it displaces is lost;
// - a piece's number changes, other than by the numbering of old pieces as the server starts;
// - that numbering changes anything but piece numbers;
// - a plan is issued that isn't true to its order's pieces and stagger, or any of those changes
//   while it's issued;
// - someone is made a master, or the workshop is left without one.
//
// Claims rule out that:
// - a target is outside the master's range, or adds to the drift (`targets.remaining`,
//   `sheets.sheet`);
// - a measurement is saved differently from how it was reported, or a piece that was brought back
//   is changed by a request that doesn't name it (`measuring.change_block`);
// - a plan alters the sequence of patterns, drops or repeats a strip, names the wrong piece, marks
//   a seam wrongly, shifts a strip beyond the stagger, has a step beyond the tolerance, or is worse
//   than the design's own order (`plan.make`, `seams.fit`);
// - a stagger makes for more doubtful seams (`plan.stagger_never_hurts`);
// - a request promotes someone to master (below), or a new password changes a role (its two
//   handlers, which don't touch the State either).
//
// The limits in package.stet keep a route from:
// - showing an order without asking for a role;
// - giving a role or setting a password without a master, or removing an account.
//
// server/members sees to it that:
// - only a password's owner, or a master who outranks them, changes it;
// - the old password and every earlier token end in that same change.

import cores
import settings
import system
import server/auth
import server/config
import server/http
import server/members
import server/saved_state
import ./access
import ./accounts
import ./orders
import ./people
import ./sewing
import ./state { database, number_old_pieces }
import ./weaving/claiming
import ./weaving/measuring
import ./weaving/setting_aside
import ./weaving/sheets

claim before members.set_role(_, _, role, _, _) { role < access.master_role }

fn add_routes(edit router: http.Router<Text>) {
  accounts.add_routes(edit router)
  people.add_routes(edit router)
  orders.add_routes(edit router)
  sheets.add_routes(edit router)
  claiming.add_routes(edit router)
  setting_aside.add_routes(edit router)
  measuring.add_routes(edit router)
  sewing.add_routes(edit router)
  router.health("/healthz", () => true)
}

fn sign_in(request: http.SignInRequest) -> auth.SignIn<Text> {
  members.identify_caller(request, database.members())
}

fn main() {
  system.private_file_modes()  // so that this machine's other users can't read what it saves
  host = settings.host("HOST") else "127.0.0.1"
  port = settings.port("PORT") else 8080
  http_config = http.Config {
    max_body: 65_536,
    staff_role: access.master_role,
    logged_params: ["id"],
  }

  // Check the settings first, since opening the data may upgrade it, and that can't be undone.
  http_config.validate(host)
  with saved_state.Store = database.open() {
    number_old_pieces()

    // This adds nobody, and changes nothing, if the name has been used before.
    role = access.next_master_role(database.members().list().items)
    members.add_admin_from_env("MASTER_NAME", "MASTER_PASSWORD", database, role)
    cores.each(config.core_count(port), _ => {
      http.serve(
        host,
        port,
        http_config,
        sign_in,
        http.coded_errors,
        add_routes,
        store: database.upkeep(),
      )
    })
  }
}
