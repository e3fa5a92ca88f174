// The limit on how many scenes one person has saved in a day. Scenes are kept for good, so without
// it one designer could fill the store and stop everyone's work.
part of state

pub type Quota = Int where it >= 1

// Saved data that has no quota of its own is read with this one.
pub const default_quota: Quota = 200

// A scene counts, whatever has become of it, until exactly 24 hours after it was submitted.
spec fn counts_against(scene: Scene, person: Str, now: Moment) -> Bool {
  scene.designer == person and scene.submitted_at > now - 24h
}

spec fn State.counted_scenes(self, person: Str, now: Moment) -> SpecMap<Text, Scene> {
  @scenes.contents().filter((_, scene) => counts_against(scene, person, now))
}

spec fn State.quota_used(self, person: Str, now: Moment) -> Int {
  @counted_scenes(person, now).size()
}

proof fn one_scene_counts_once(before: State, after: State, id: Text, person: Str, now: Moment) {
  require after.scenes.differs_only_at(before.scenes, id)
  claim after.quota_used(person, now) <= before.quota_used(person, now) + 1

  (earlier, later) = (before.counted_scenes(person, now), after.counted_scenes(person, now))
  pigeonhole(later.keys(), key => key, earlier.keys() + [id])
}

fn State.has_used_at_most(self, person: Str, now: Moment, most: Int) -> Bool {
  claim result == (@quota_used(person, now) <= most)

  // Counting visits each recent scene, so skip it when the quota is too large to have been reached.
  if @scenes.size() <= most { return true }

  // A proof knows which keys an index's walk has, but not its `count`, or that none comes twice.
  recent = Set.of(@recent_scenes(person, now))
  proof same_size(@counted_scenes(person, now), recent)
  recent.size <= most
}

proof fn same_size(scenes: SpecMap<Text, Scene>, ids: Set<Text>) {
  require every id: Text { scenes.has(id) == ids.has(id) }
  claim scenes.size() == ids.size

  pigeonhole(ids.keys(), id => id, scenes.keys())
  pigeonhole(scenes.keys(), id => id, ids.keys())
}

fn State.recent_scenes(self, person: Str, now: Moment) -> List<Text> {
  claim every id: Text {
    result.has(id) == (@scenes.row(id) is some(scene) and counts_against(scene, person, now))
  }

  @scenes.all_by(it => it.quota).after((person, now - 24h)).through(person).keys()
}

pub fn State.set_quota(edit self, quota: Quota) { @quota = quota }
