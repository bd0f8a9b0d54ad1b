// Compares the splits with a model that's told of each step, and so never has to work out what
// happened. It knows nothing of the runs that come in the middle of a step.
import ../files { Name, Time }
import ../registry { Registry }
import ../samples { identity, name }
import ../wording

type Pick = Int where 0 <= it < 6
type Drafter = ann | bob

type Editor =
  | replaces
  | removes_first
  | keeps_a_backup
  | keeps_a_named_backup
  | keeps_an_ignored_backup

type Step =
  | save(Pick, Editor, is_seen_halfway: Bool)
  | save_and_move(Pick, Editor, moved: Pick, is_far: Bool)  // with no run in between
  | replace_by_copy(Pick)
  | change_in_place(Pick)
  | link(Pick)
  | link_again(from: Pick, to: Pick)
  | create
  | rename(Pick)
  | move_to_another_disk(Pick, is_seen_halfway: Bool)
  | remove(Pick)
  | wait
  | reserve(Drafter, Pick)
  | decide(Pick)
  | release
  | separate(Drafter, Pick, is_forced: Bool)

// `names` has the file that each leads to, or last did.
data TrueSplit { names: Map<Text, Int>, whole_time: Int }

// A file goes by its position in `times`. No path is used again, except by a save.
type Office {
  paths: Map<Text, Int> = Map.of_pairs([("/p/0.dwg", 0), ("/q/0.dwg", 0), ("/r/0.dwg", 0)]),
  times: List<Int> = [0],
  steps: Int = 0,
  splits: List<TrueSplit> = [],
  registry: Registry = Registry(),
  now: Moment = Moment.epoch(),
}

fn Office.new_file(edit self, time: Int) -> Int {
  @times.push(time)
  @times.size - 1
}

// It leaves out the ignored names, as a survey does.
fn Office.paths_of(self, file: Int) -> List<Text> {
  @paths.keys().filter(path => @paths.get(path) == file and not path.ends_with("~")).sorted()
}

fn Office.seen(self, file: Int) -> File {
  File {
    identity: identity(file),
    names: @paths_of(file).map(path => name(path)),
    size: 1,
    modified: Time { seconds: @times[file], nanoseconds: 0 },
  }
}

fn Office.run(edit self) {
  counted = @paths.filter_map((path, file) => if path.ends_with("~") { none } else { some(file) })
  found = Set.of(counted).map(file => @seen(file))
  catalog = Catalog(found)
  @registry.reconcile(catalog, Watch { now: @now })
  @registry.follow_splits(catalog, Watch { now: @now })
  @registry.remember(found)
}

fn Office.drawings(self) -> List<Text> { @paths.keys().filter(path => path.ends_with(".dwg")) }

fn Office.pick(self, pick: Pick) -> (Text, Int) {
  path = @drawings()[pick % @drawings().size]
  (path, @paths.get(path) else panic("it's listed"))
}

// The path, which led to `earlier`, now leads to `file`.
fn Office.put(edit self, path: Str, earlier: Int, file: Int) {
  @paths[path] = earlier
  linked = @paths_of(earlier).filter(each => each.ends_with(".dwg"))
  @paths[path] = file
  if file != earlier and linked.size > 1 {
    at = @splits.find_last_where(split => split.names.values().has(earlier)) else @splits.size
    if at == @splits.size {
      @splits.push(TrueSplit { names: Map(), whole_time: @times[earlier] })
    }

    for each in linked { @splits[at].names[each] = earlier }
  }

  for edit split in @splits {
    if split.names.has(path) { split.names[path] = file }
  }
}

fn Office.move(edit self, from: Str, to: Str, file: Int) {
  _ = @paths.swap_remove(from)
  @paths[to] = file
  for edit split in @splits {
    if split.names.swap_remove(from) is not none { split.names[to] = file }
  }
}

fn Office.save(edit self, pick: Pick, editor: Editor, is_seen_halfway: Bool) {
  (path, earlier) = @pick(pick)
  if editor is not :replaces { _ = @paths.swap_remove(path) }
  if editor is :keeps_a_backup { @paths[path.replace(".dwg", ".bak")] = earlier }
  if editor is :keeps_a_named_backup { @paths["{path}.v{@steps}"] = earlier }
  if editor is :keeps_an_ignored_backup {
    @registry.ignore("*~")
    @paths["{path}~"] = earlier
  }

  if is_seen_halfway { @run() }
  @put(path, earlier, @new_file(@steps))
}

// If another file has its time and the last part of its path, nothing on the disk tells a removal
// from the end of a move. So the model can't know the answer, and main.tests tries those cases.
fn Office.has_a_twin(self, path: Str, file: Int) -> Bool {
  @paths.any((other, each) => {
    each != file and @times[each] == @times[file] and name(other).leaf() == name(path).leaf()
  })
}

fn Office.far_from(self, path: Str) -> Text { "/{Char(u8(64 + @steps))}{path}" }

fn Office.apply(edit self, step: Step) {
  @steps += 1
  fresh = "/s/{@steps}.dwg"
  match step {
    :save(pick, editor, is_seen_halfway) => @save(pick, editor, is_seen_halfway)
    :save_and_move(pick, editor, moved, is_far) => {
      ((saved, _), (path, file)) = (@pick(pick), @pick(moved))
      @save(pick, editor, false)
      if path != saved {
        if is_far {
          @move(path, @far_from(path), @new_file(@times[file]))
        } else {
          @move(path, fresh, file)
        }
      }
    }
    :replace_by_copy(pick) => {
      (path, file) = @pick(pick)
      @put(path, file, @new_file(@times[file]))
    }
    :change_in_place(pick) => @times[@pick(pick).1] = @steps
    :link(pick) => @paths[fresh] = @pick(pick).1
    :link_again(from, to) => {
      (path, earlier) = @pick(to)
      @put(path, earlier, @pick(from).1)
    }
    :create => @paths[fresh] = @new_file(@steps)
    :rename(pick) => {
      (path, file) = @pick(pick)
      @move(path, fresh, file)
    }
    :move_to_another_disk(pick, is_seen_halfway) => {
      (path, file) = @pick(pick)
      (to, moved) = (@far_from(path), @new_file(@times[file]))
      @paths[to] = moved
      if is_seen_halfway { @run() }
      @move(path, to, moved)
    }
    :remove(pick) => {
      (path, file) = @pick(pick)
      if @drawings().size > 1 and not @has_a_twin(path, file) { _ = @paths.swap_remove(path) }
    }
    :wait => {
      @now += 61s
      for edit split in @splits { split.names.retain((path, _) => @paths.has(path)) }
    }
    :reserve(drafter, pick) => @reserve(drafter, @pick(pick).1)
    :decide(pick) => if @registry.reservations.first() is some(oldest) {
      @registry.decide(oldest.holder, oldest.number, @seen(@pick(pick).1), false) catch _ {}
    }
    :release => if @registry.reservations.first() is some(oldest) {
      _ = @registry.release(oldest.holder, oldest.number, false) catch _ { panic("it's theirs") }
    }
    :separate(drafter, pick, is_forced) => @separate(drafter, @pick(pick).1, is_forced)
  }

  @splits.retain(split => Set.of(split.names.values()).size > 1)
  @run()
}

fn Office.mark(self, split: TrueSplit, side: Int) -> Str {
  changed = Set.of(split.names.values()).filter(file => @times[file] != split.whole_time)
  if changed.is_empty() { return "same" }
  if not changed.has(side) { return "stale" }
  if changed.size == 1 { "ahead" } else { "diverged" }
}

fn Office.holders(self, file: Int) -> List<Text> {
  @registry.reservations
    .filter(each => each.protects(identity(file)))
    .map(each => Text(each.holder))
}

fn Office.splits_of(self, file: Int) -> List<TrueSplit> {
  @splits.filter(split => split.names.values().has(file))
}

fn Office.is_any_side_anothers(self, drafter: Drafter, file: Int) -> Bool {
  sides = @splits_of(file).flat_map(split => split.names.values())
  sides.any(side => @holders(side).any(holder => holder != drafter.name))
}

fn Office.reserve(edit self, drafter: Drafter, file: Int) {
  holders = @holders(file)
  if holders.any(holder => holder != drafter.name)
      or (holders.is_empty() and @is_any_side_anothers(drafter, file)) {
    expect @registry.reserve(drafter.name, @seen(file), @now) fails :taken(_)
  } else if @splits_of(file).any(split => @mark(split, file) == "stale") {
    expect @registry.reserve(drafter.name, @seen(file), @now) fails :stale(_)
  } else {
    expect @registry.reserve(drafter.name, @seen(file), @now) succeeds
  }
}

fn Office.separate(edit self, drafter: Drafter, file: Int, is_forced: Bool) {
  if @splits_of(file).is_empty() {
    expect @registry.separate(drafter.name, identity(file), is_forced) fails :not_split
  } else if @is_any_side_anothers(drafter, file) and not is_forced {
    expect @registry.separate(drafter.name, identity(file), is_forced) fails :not_yours(_)
  } else {
    expect @registry.separate(drafter.name, identity(file), is_forced) succeeds
    for edit split in @splits { split.names.retain((_, side) => side != file) }
  }
}

fn Office.lines(self, split: TrueSplit) -> Text {
  names = split.names.entry_list().sorted_by(each => each.key[..])
  names.map(each => "{@mark(split, each.value)} {each.key}").join("\n")
}

fn Office.live(edit self, steps: [Step]) {
  @run()
  for step in steps {
    @apply(step)
    printed = wording.splits(@registry.splits).join("\n").split_text("\n\n").map(each => Text(each))
    expected: List<Text> = if @splits.is_empty() {
      ["nothing is split"]
    } else {
      @splits.map(split => @lines(split))
    }

    expect printed.sorted() == expected.sorted()
  }
}

// Each move to another disk takes a letter for its folder.
type Steps = List<Step> where it.size <= 40

test "the splits, their marks and their refusals are the model's" (steps: Steps) {
  var office = Office {}
  office.live(steps)
}

// Each of these once led a name astray.
const hard_histories: List<List<Step>> = [
  [:remove(0), :save(0, :keeps_a_named_backup, false)],
  [:move_to_another_disk(0, false), :save(0, :keeps_a_backup, true)],
  [:replace_by_copy(0), :remove(0), :move_to_another_disk(0, false)],
  [
    :move_to_another_disk(0, false),
    :remove(1),
    :save(1, :removes_first, false),
    :move_to_another_disk(0, true),
  ],
  [
    :replace_by_copy(1),
    :replace_by_copy(0),
    :separate(:bob, 1, false),
    :replace_by_copy(4),
    :link_again(2, 1),
    :save(0, :keeps_a_backup, true),
  ],
  [
    :create,
    :create,
    :move_to_another_disk(0, false),
    :link(0),
    :save(0, :removes_first, false),
    :link_again(1, 5),
    :move_to_another_disk(1, false),
    :save(5, :removes_first, true),
  ],
]

test "the splits are the model's when names are lost, moved and saved within one minute" {
  var office = Office {}
  office.live(each(hard_histories))
}
