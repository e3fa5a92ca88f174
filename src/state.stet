// The stored data, and the rules that every change to it follows.
part access, admission, divide, listings, look_alikes, quota, releases, reports, screening
part secrecy, valid, withdrawals

import server/saved_state { Tx }
import server/store
import ./inspection { Layout }
import ./scene { Collection, Scene }

// A person has one role at most. Until the admin gives them one, they can't do anything.
pub type Role = designer | reviewer | custodian

// The admin's rank in server/members. The admin hands out the roles, and holds none.
pub const admin_rank = 1

// A scene's place in a list. Its heading is its designer, its status or its collection. Then come
// its first release, or 0 if the list doesn't go by release, its time, its sequence and its id.
pub type Place = (Text, Int, Moment, Int, Text)

fn place(heading: Str, release: Int, id: Str, scene: Scene) -> Place {
  (heading, release, scene.submitted_at, scene.sequence, id)
}

// Each of the first three serves the Listing of the same name.
pub data SceneIndexes {
  own: store.Index<Place>,
  queue: store.Index<Place>,
  collection: store.Index<Place>,
  kind: store.Index<(Text, Text)>,
  age: store.Index<(Moment, Int)>,     // Renaming it would reset the cursors of similar scenes.
  quota: store.Index<(Text, Moment)>,  // The quota's proof can't follow a walk of `own`.
}

pub SceneIndexes is store.Indexes<Text, Scene> {
  fn add_keys(edit self, id: Text, scene: Scene) {
    @age.add((scene.submitted_at, scene.sequence))
    @quota.add((scene.designer, scene.submitted_at))
    @own.add(place(scene.designer, release: 0, id, scene))
    @queue.add(place(scene.stage.status().name, release: 0, id, scene))
    if scene.stage is :accepted(collection, first_release) {
      @collection.add(place(collection.name, first_release, id, scene))
      @kind.add((collection.name, scene.kind.name))
    }
  }
}

// A room belongs for good to the collection that first accepted it.
pub data KnownRoom { collection: Collection, first_scene: Text }

pub type State {
  pub roles: store.Table<Text, Role> = store.Table(),  // by member id
  scenes: store.Table<Text, Scene, store.InMemory, SceneIndexes> = store.Table(),
  layouts: store.Table<Text, Layout> = store.Table(),  // by scene id
  rooms: store.Table<Text, KnownRoom> = store.Table(),  // by fingerprint
  releases: store.Table<Int, Release> = store.Table(),  // by number
  pub readonly quota: Quota = default_quota,  // DAILY_SCENES, kept here for the rules to read
}

pub State is store.Tables

pub const database = saved_state.Database<State>.new()

pub State is saved_state.Stored {
  keeps_members = true

  // These are proved for every route. Those with a name are checked again before a change is saved.
  fn rules(before: State, after: State, edit tx: Tx) {
    State { roles, scenes, layouts, rooms, releases, quota } = after

    set_by_admin =
      roles.all_changes(before.roles, (id, _, _) => tx.role >= admin_rank and id != tx.user_id)
    kept_roles = tx.keeps_rule("only the admin sets roles, and never their own", set_by_admin)
    proved require kept_roles

    // A proof doesn't know that `new_roles` starts empty, so main.stet's claim proves this one.
    none_promoted = tx.members.new_roles().all(it => it.role < admin_rank)
    tx.guard_rule("no change makes a person an admin", none_promoted)

    in_order =
      scenes.all_changes(before.scenes, (_, was, now) => before.allows_step(tx.user_id, was, now))
    kept_order = tx.keeps_rule("a scene takes each step in turn, by the right person", in_order)
    proved require kept_order

    within_quota = scenes.all_changes(before.scenes, (_, was, now) => {
      (none, some(scene)) = (was, now) else return true
      scene.submitted_at == tx.now and after.has_used_at_most(scene.designer, tx.now, quota)
    })

    kept_quota = tx.keeps_rule("a new scene is dated now, and is within the quota", within_quota)
    proved require kept_quota

    kept_layouts =
      tx.keeps_rule("a layout never changes", layouts.all_old_rows(before.layouts, _ => false))
    proved require kept_layouts

    on_one_side = rooms.all_old_rows(before.rooms, _ => false)
      and scenes.all_changes(before.scenes, (_, was, now) => {
        scene = at_new_stage(was, now) else return true
        collection = scene.stage.collection() else return true
        rooms.get(scene.fingerprint)?.collection == collection
      })

    kept_divide = tx.keeps_rule("a room and its copies are on one side of the divide", on_one_side)
    proved require kept_divide

    numbered = releases.all_changes(before.releases, (number, was, _) => {
      was is none
        and number == before.releases.size() + 1
        and before.roles.get(tx.user_id) == :custodian
    })

    kept_numbers = tx.keeps_rule("a custodian adds each release, with the next number", numbered)
    proved require kept_numbers

    joins_next = scenes.all_changes(before.scenes, (_, was, now) => {
      some(:accepted(_, first_release)) = at_new_stage(was, now)?.stage else return true
      first_release == before.releases.size() + 1
    })

    kept_releases = tx.keeps_rule("an accepted scene joins the next release", joins_next)
    proved require kept_releases

    if not tx.skips_proof {
      proved require after.keeps_look_alikes_apart(before)
      proved require after.withdraws_only_own(before, tx.user_id)
      proved require after.keeps_withdrawn(before)
      proved require after.has_same_releases(before)
      proof same_scenes_give_same_reports(before, after)
      proved require if before.is_valid() { after.is_valid() }
    }
  }
}

// A changed scene's record, unless the change left it at the same stage.
fn at_new_stage(was: Scene?, now: Scene?) -> Scene? {
  if was?.stage == now?.stage { none } else { now }
}

// Whether this person may change a scene's record in this way. None stands for no record.
fn State.allows_step(self, person: Str, was: Scene?, now: Scene?) -> Bool {
  scene = now else return false
  role = @roles.get(person)
  earlier = was
    else return role == :designer
      and scene.designer == person
      and scene.stage is :in_review | :returned(_)

  is_its_designer = role == :designer and person == earlier.designer
  match scene.stage {
    :returned(_) | :in_review => false
    :rejected(_) | :approved => {
      earlier.stage is :in_review
        and role == :reviewer
        and person != earlier.designer
        and scene == Scene { ..earlier, stage: scene.stage, reviewer: person }
    }
    :accepted(:test, _) if scene.seems_withdrawn => {
      is_its_designer and earlier == Scene { ..scene, seems_withdrawn: false }
    }
    :declined | :accepted(_, _) => {
      earlier.stage is :approved
        and role == :custodian
        and person != earlier.designer
        and earlier.reviewer != person
        and scene == Scene { ..earlier, stage: scene.stage, custodian: person }
    }
    :withdrawn => {
      earlier.stage is :in_review | :approved
        and is_its_designer
        and scene == Scene { ..earlier, stage: :withdrawn }
    }
  }
}
