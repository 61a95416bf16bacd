// The daemon's state, and what each line from a client does to it. Nothing here waits or reads a
// clock.
import json { Json }
import ./alarm { Place }
import ./capture { Batch, Cause, Trigger }
import ./channel { Channel, Counts }
import ./config { Config, Name }
import ./connection { Answer, ClientId, Deferred }
import ./protocol { Lines, Request }
import ./recorder { Limits, Recorder }
import ./records { ChannelId, Layer, Record, RunId, Time }
import ./spans { Number }

// What the station needs to make sense of a client's next line.
type Client { peer: Text, lines: Lines = Lines.new(), reader: Reader? = none, stall: Stall? = none }

type Reader { channel: ChannelId, run: RunId, heard_at: Time, is_silent: Bool = false }

// A client has sent records from the time `since`, while its run's highest number was `highest`.
type Stall { run: RunId, highest: Int, since: Time, repeats: Int = 0 }

// Numbers alone can't tell a re-send from a fresh start, so a longer stall counts as the latter.
const max_stall_ms = 2000

// A reader that keeps dying is one fault, and mustn't hold an incident open for good.
const max_triggers_per_streak = 5

// What a task was saving when the disk failed it.
pub type Saving = records | build | mark

pub type Station {
  recorder: Recorder,
  channels: List<Channel>,
  clients: Map<ClientId, Client> = Map(),
  build: Name?,
  has_had_build_line: Bool = false,
  layer: Layer? = none,
  next_run: RunId = 1,
  unsampled: List<Record?>,  // each channel's newest record, until it's taken as a sample
  has_stopped: Bool = false,
  disk_problems: Map<Saving, Text> = Map(),
  log_lines: List<LogLine> = [],  // The caller logs these, outside the station's lock.
}

// The one station, which the thread that reads the socket shares with the one that writes to disk.
pub locked port Live = Station {
  advance,
  connect,
  receive,
  disconnect,
  check_readers,
  trigger,
  skip_numbers_below,
  move_incident,
  take_batch,
  take_samples,
  take_log_lines,
  current_build,
  was_told_build,
  set_disk_problem,
  stop,
  is_stopped,
}

pub fn Station.new(config: Config, first_incident: Int, take build: Name? = none) -> Station {
  limits = Limits {
    before: config.before_ms,
    after: config.after_ms,
    memory_bytes: config.memory_bytes(),
  }

  Station {
    recorder: Recorder.new(limits, config.channels.size, first_incident),
    channels: config.channels.map(settings => Channel.new(settings)),
    build,
    unsampled: List.filled(config.channels.size, none),
  }
}

pub fn Station.advance(edit self, now: Time) { @recorder.advance(now) }

pub fn Station.skip_numbers_below(edit self, id: Int) { @recorder.skip_numbers_below(id) }

pub fn Station.move_incident(edit self, taken: Int) -> Int { @recorder.move_incident(taken) }

pub fn Station.take_batch(edit self, max_bytes: Int) -> Batch? { @recorder.take_batch(max_bytes) }

pub fn Station.take_samples(edit self) -> List<Record> {
  var samples = List<Record>()
  for edit newest in @unsampled {
    if newest.take() is some(record) { samples.push(record) }
  }

  samples.sorted_by(record => record.at)
}

pub fn Station.take_log_lines(edit self) -> List<LogLine> { replace(edit @log_lines, []) }

pub fn Station.current_build(self) -> Name? { @build }

pub fn Station.was_told_build(self) -> Bool { @has_had_build_line }

pub fn Station.set_disk_problem(edit self, saving: Saving, problem: Text?) {
  if problem is some(text) {
    @disk_problems[saving] = text
  } else {
    _ = @disk_problems.swap_remove(saving)
  }
}

// Ends any incident where it is, so that its last batch can be taken.
pub fn Station.stop(edit self) {
  @recorder.close()
  @has_stopped = true
}

pub fn Station.is_stopped(self) -> Bool { @has_stopped }

// Every trigger goes through here, so each has the build and the layer. Returns the incident's
// number.
pub fn Station.trigger(edit self, take trigger: Trigger) -> Int {
  claim @recorder.open is some(incident)
    and incident.outline.id == result
    and incident.outline.triggers.has((old trigger.cause, old trigger.subject, @build))

  claim if old @recorder.open is none {
    @recorder.open?.outline.first_trigger() is some(first)
      and first.layer == @layer
      and first.build == @build
  }

  claim before Recorder.trigger(_, passed) {
    passed.build == old @build and passed.layer == old @layer
  }

  @recorder.trigger(Trigger { ..trigger, build: @build, layer: @layer })
}

// `peer` says which process it is, for the incidents that it causes.
pub fn Station.connect(edit self, id: ClientId, peer: Str) { @clients[id] = Client { peer } }

pub fn Station.disconnect(edit self, id: ClientId) {
  claim Station.report_vanished.calls.size == Int(old @clients.get(id)?.reader is not none)

  client = @clients.swap_remove(id) else return
  if client.reader is some(reader) { @lose_reader(reader, client.peer) }
}

// Ends a stream that stopped without `end`.
fn Station.lose_reader(edit self, reader: Reader, peer: Str) {
  @channels[reader.channel].leave(reader.run, reader.is_silent)
  @report_vanished(:reader_gone, reader, peer)
}

spec fn has_gone_quiet(client: Client, channels: [Channel], read_until: Time) -> Bool {
  client.reader is some(reader)
    and not reader.is_silent
    and channels.get(reader.channel)?.settings.silence_ms is some(limit)
    and read_until - reader.heard_at > limit
}

// Reports each reader that has gone quiet, once. Everything that was sent before `read_until`
// should have been read, so that a pause of the daemon's own isn't blamed on a reader. With over
// 128 readers it may not have been, which is one of the known bugs in README.md.
pub fn Station.check_readers(edit self, read_until: Time) {
  claim Station.report_vanished.calls.size
    == old @clients.count((_, client) => has_gone_quiet(client, @channels, read_until))

  var quiet = List<(Reader, Text)>()
  for _, edit client in @clients {
    edit reader = client.reader else continue
    limit = @channels[reader.channel].settings.silence_ms else continue
    if not reader.is_silent and read_until - reader.heard_at > limit {
      reader.is_silent = true
      quiet.push((reader, client.peer))
    }
  }

  prove quiet.size
    == old @clients.count((_, client) => has_gone_quiet(client, @channels, read_until))
  for (reader, peer) in quiet {
    @channels[reader.channel].stop_hearing(reader.run)
    @report_vanished(:reader_silent, reader, peer)
  }
}

fn Station.report_vanished(edit self, cause: Cause, reader: Reader, about: Str) {
  spec was = old @channels[reader.channel].streak
  spec pause = old @recorder.now - was.last_at
  spec earlier = if pause < old @recorder.limits.before + old @recorder.limits.after {
    was.length
  } else {
    0
  }

  // The first five of a streak trigger, and the rest leave every incident as it was.
  claim Station.trigger.calls.size == Int(earlier < 5)
  claim if earlier >= 5 { identical(@recorder, old @recorder) }
  claim @channels[reader.channel].streak.length == earlier + 1
    and @channels[reader.channel].streak.last_at == old @recorder.now

  edit channel = @channels[reader.channel]
  channel.streak.add(@recorder.now, @recorder.limits.before + @recorder.limits.after)
  subject = channel.settings.name
  if channel.streak.length <= max_triggers_per_streak {
    _ = @trigger(Trigger { cause, subject, detail: "run {reader.run}, {about}" })
    return
  }

  channel.counts.muted_vanishings += 1
  if channel.streak.length == max_triggers_per_streak + 1 {
    @log_lines.push(
      "channel {subject}: its readers keep vanishing, so muting that until there's a pause"
    )
  }
}

pub fn Station.receive(edit self, id: ClientId, bytes: [u8]) -> Answer {
  claim never uses Log

  // A client that was refused may have sent more in the meantime.
  var client = @clients.swap_remove(id) else return Answer { ending: :dropping_input }
  var answer = Answer {}

  // A line borrows from `lines`, so that has to be out of the client while `handle` edits it.
  var lines = replace(edit client.lines, Lines.new())
  lines.split(bytes, line => {
    if answer.ending is not none {
      answer.ending = :dropping_input
      return
    }

    request = if line is some(whole) { protocol.parse(whole) } else { none }
    @handle(request, edit client, edit answer)
  })

  client.lines = lines
  if answer.ending is none { @clients[id] = client }
  answer
}

// A would-be reader that's refused is hung up on too, since it may never look at its answers.
fn Station.handle(edit self, request: Request?, edit client: Client, edit answer: Answer) {
  // The layer never outlasts its build.
  claim @build == if request is some(:build(name)) { name } else { old @build }
  claim if @build != old @build {
    @layer is none
  } else {
    @layer == if request is some(:layer(layer)) { layer } else { old @layer }
  }

  claim if request is some(:trigger(_)) { Station.trigger called }
  claim if request is some(:record(number, reading)) and old client.reader is not none {
    any Station.add_record(_, _, its_number, its_reading) returned _ {
      its_number == number and its_reading == reading
    }
  }

  claim if request is some(:record(_, _)) and old client.reader is none {
    answer.ending is some(:dropping_input)
  }

  // What follows a `reader` line goes to the channel that it names, or else the client is hung up
  // on.
  claim if request is some(:reader(name, _)) {
    if client.reader is some(reader) {
      @channels.get(reader.channel)?.settings.name == name
    } else {
      answer.ending is some(:refused)
    }
  }

  // A reader is watched until it says that it's leaving. If another takes its place, that's a
  // fault.
  claim if old client.reader is not none {
    if request is some(:reader(_, _)) {
      Station.report_vanished called
    } else {
      (client.reader is none) == (request is some(:end))
    }
  }

  match request {
    some(:record(number, reading)) => {
      edit reader = client.reader else {
        answer.ending = :dropping_input
        return answer.say("error a record has to come after `reader CHANNEL`")
      }

      @hear(edit reader)
      @check_numbering(edit reader, edit client.stall, number, client.peer)
      is_repeat = @add_record(reader, number, reading)
      if is_repeat and edit client.stall is some(current) { current.repeats += 1 }
    }
    some(:reader(name, run_name)) => {
      if client.reader.take() is some(earlier) { @lose_reader(earlier, client.peer) }
      channel = @channels.find_where(each => each.settings.name == name) else {
        answer.ending = :refused
        return answer.say("error the config has no such channel")
      }

      run = @channels[channel].join(run_name, @next_run)
      if run == @next_run { @next_run += 1 }
      client.reader = Reader { channel, run, heard_at: @recorder.now }
      answer.begins_stream = true
      answer.say("ok run {run}")
    }
    some(:end) => {
      reader = client.reader.take() else return answer.say("error this connection isn't a reader")
      @channels[reader.channel].leave(reader.run, reader.is_silent)
      answer.say("ok")
    }
    some(:layer(layer)) => {
      @layer = layer
      answer.say("ok")
    }
    some(:build(name)) => {
      if name != @build { @layer = none }
      @build = name
      @has_had_build_line = true
      answer.say("ok")
    }
    some(:misnamed_build) => answer.say("error {protocol.build_name_rule}")
    some(:trigger(note)) => {
      incident = @trigger(Trigger { cause: :operator, subject: note, detail: client.peer })
      answer.say("ok incident {incident}")
    }
    some(:change(change)) => answer.deferred.push(Deferred { change })
    some(:status) => answer.say("ok {json.encode(@status())}")
    none => {
      if client.reader is some(reader) { @channels[reader.channel].counts.bad_lines += 1 }
      answer.say("error that line isn't a record or a command")
    }
  }
}

// Any record ends a silence, even a repeat.
fn Station.hear(edit self, edit reader: Reader) {
  if reader.is_silent { @channels[reader.channel].start_hearing(reader.run) }
  reader.is_silent = false
  reader.heard_at = @recorder.now
}

// Gives a reader a new run, if the record that it has just sent shows that it has renumbered.
fn Station.check_numbering(
  edit self,
  edit reader: Reader,
  edit stall: Stall?,
  number: Number,
  peer: Str,
) {
  spec top = (old @channels[old reader.channel]).numbering(old reader.run).highest()
  spec since = if old stall is some(was) and was.run == old reader.run and was.highest == top {
    was.since
  } else {
    old @recorder.now
  }

  spec has_renumbered = number <= top and old @recorder.now - since > 2000
  claim Station.report_vanished.calls.size == Int(has_renumbered)
  claim reader.channel == old reader.channel

  // The record moves the numbering on, or it's new in a new run, or the 2 seconds go on counting.
  claim if has_renumbered {
    reader.run == old @next_run
      and @channels[reader.channel].numbering(reader.run).is_awaited(number)
  } else {
    reader.run == old reader.run
      and (number > top
        or (stall is some(kept)
          and (kept.run, kept.highest, kept.since) == (reader.run, top, since)))
  }

  highest = @channels[reader.channel].highest(reader.run)
  if number > highest { return }
  now = @recorder.now
  if stall?.run != reader.run or stall?.highest != highest {
    stall = Stall { run: reader.run, highest, since: now }
  }

  Stall { since: began, repeats, .. } = stall else panic("it was just set")
  if now - began <= max_stall_ms { return }

  @report_vanished(:reader_renumbered, reader, "{repeats} dropped as repeats, {peer}")
  @channels[reader.channel].renumber(reader.run, @next_run)
  reader.run = @next_run
  @next_run += 1
}

// Returns whether the record was dropped as a repeat.
fn Station.add_record(edit self, reader: Reader, number: Number, reading: [u8]) -> Bool {
  spec was = old @channels[reader.channel]
  spec numbering = was.numbering(reader.run)
  spec is_new = numbering.is_awaited(number)
  spec value = protocol.value_of(reading)
  spec place = Place { run: reader.run, number, is_late: number <= numbering.highest() }

  // Any record but a repeat goes to the recorder once, along with the numbers that it skipped.
  claim if numbering.has_seen(number) {
    identical(@recorder.received, old @recorder.received)
  } else {
    @recorder.received.last() is some(record)
      and identical(@recorder.received, old @recorder.received + [record])
      and (record.at, record.channel, record.run) == (@recorder.now, reader.channel, reader.run)
      and record.number == number
      and record.layer == @layer
      and record.reading == reading
      and record.skipped == numbering.skipped_by(number)
  }

  // Only a new number can be kept, and it's never new again.
  claim Recorder.add.calls.size == Int(is_new)
  claim not @channels[reader.channel].numbering(reader.run).is_awaited(number)

  // There's one trigger for each armed alarm whose threshold a new record reaches.
  claim Station.trigger.calls.size
    == was.alarms.count(alarm => is_new and alarm.is_set_off_by(value, place))
  claim before Station.trigger(_, _) { Recorder.add never called }

  // Only a new record moves the alarms.
  claim every at, alarm in was.alarms {
    judged = if is_new { value } else { none }
    @channels[reader.channel].alarms[at].is_after(alarm, judged, place, was.heard)
  }

  Reader { channel, run, .. } = reader
  at = @recorder.now

  arrival = @channels[channel].receive(run, number)
  if arrival is :repeat | :too_old { @channels[channel].note_dropped(run, reading) }
  skipped = match arrival {
    :repeat => return true
    :newest(count) => count
    :late | :too_old => 0
  }

  record = Record { at, channel, run, number, skipped, layer: @layer, reading }
  if arrival is :too_old {
    @recorder.add_loss(record)
    return false
  }

  // The trigger comes first, so that the record that crossed is never held as a routine one.
  for crossing in @channels[channel].crossings(record, is_late: arrival is :late) {
    _ = @trigger(crossing)
  }

  @unsampled[channel] = record
  @recorder.add(record)
  false
}

data Status {
  build: Name?,
  layer: Layer?,
  open_incident: Int?,
  routine_bytes: Int,
  unsaved_bytes: Int,
  disk_problem: Text?,
  channels: List<ChannelStatus>,
}

Status is Json { writes_null = true }

data ChannelStatus { name: Text, readers: Int, totals: Counts }

fn Station.status(self) -> Status {
  Status {
    build: @build,
    layer: @layer,
    open_incident: @recorder.open_incident(),
    routine_bytes: @recorder.routine_bytes(),
    unsaved_bytes: @recorder.captured_bytes(),
    disk_problem: Saving.all.filter_map(saving => @disk_problems.get(saving)).first(),
    channels: @channels.map(each => {
      ChannelStatus { name: each.settings.name, readers: each.reader_count(), totals: each.counts }
    }),
  }
}
