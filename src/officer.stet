// Appointing the privacy officer, which only whoever starts the service can do.
import settings
import unicode
import server/members
import server/saved_state { Tx }
import ./state { database, officer_role }

// Creates the officer that the settings name, if the name is new. The earlier officers are removed
// in that same change, so a crash can't leave both or neither.
pub fn appoint_from_settings() {
  // The library would use up a member's name for good, though it creates nobody.
  if settings.text("OFFICER_NAME") is some(name)
      and database.members().any_by_name(name) is some(member) {
    if member.role < officer_role {
      Log.line(
        "app: WARNING: OFFICER_NAME is an analyst's, so no officer was created. Remove that analyst first, or give another name"
      )
    } else if unicode.trim(name) != name {
      // Looking a name up ignores the space around it.
      Log.line("app: WARNING: OFFICER_NAME has space around it, so no officer was created")
    }

    return
  }

  members.add_admin_from_env_with(
    "OFFICER_NAME",
    "OFFICER_PASSWORD",
    database,
    role: officer_role,
    on_added: (draft, appointed) => remove_other_officers(edit draft.tx, appointed.id),
  )
}

// Data that an earlier release saved may have several.
fn remove_other_officers(edit tx: Tx, appointed_id: Str) {
  for member in tx.members.list().items {
    if member.role >= officer_role and member.id != appointed_id {
      members.remove_account(edit tx, member.id, members.allowed_by_app(), database)
    }
  }
}
