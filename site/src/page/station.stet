// The page's state, and the loop that runs the sea and draws it. The Survey is large and changes on
// every frame, so it's kept in that loop. Views send it commands, and read its reports.
import browser
import gpu
import graphics
import ../picture/core_log
import ../picture/painter { Painter }
import ../picture/strata { Spotlight }
import ../rules/grains { Grain, Tally }
import ../rules/rack { Datum, Letter, Rack, SeaNumber }
import ../rules/sediment { Column, SlideNumber }
import ../sea/slide { Slide }
import ../sea/survey { Command, Survey }
import ./report { Report }

pub table Pace | label: Str | rate: F64 {
  paused       | "Pause"    | 0.0
  slow         | "Slow"     | 0.35
  normal       | "Play"     | 1.0
  fast         | "Fast"     | 3.0
}

// The core that a band is in: today's, which follows its column, or one in the rack.
pub type Source = today | kept(Letter)

// A band that's pointed at or chosen.
pub data Choice { sea: SeaNumber, slide: SlideNumber?, source: Source }

// A slow machine runs the sea slowly, and a hidden tab doesn't try to catch up.
const longest_frame_seconds = 0.1
const report_every_ms = 90.0

pub var has_gpu: Bool? = none
pub var pace = Pace.normal
pub var mix = Tally { gravel: 3, sand: 6, mud: 6 }
pub var is_on_autopilot = true
pub var sea: SeaNumber = 1
pub var report: Report? = none
pub var report_count = 0
pub var rack = Rack()
pub var is_rack_open = false
pub var pinned: Choice? = none
var previewed: Choice? = none
var screen: HTMLCanvasElement? = none
var core_screen: HTMLCanvasElement? = none
var commands = List<Command>()
var gpus_lost = 0

// Each earlier sea's slides as they were last reported, for the stories of its kept cores.
var earlier_slides = Map<SeaNumber, List<Slide>>()

// After "New sea", the old sea's core goes on showing until the next report, and mustn't be kept.
pub live can_keep = @report?.sea == @sea and @rack.free_letter() is not none

// The core's slider can't wait for a report, or it would jump back after each key press.
pub var core_site: Column = 0

// Pointing at a band lights up its slide for a moment, and clicking it keeps the light on.
pub live choice = if @previewed is none { @pinned } else { @previewed }

live spotlight: Spotlight? = if @choice is some(chosen) and chosen.sea == @sea {
  Spotlight { slide: chosen.slide }
} else {
  none
}

pub fn is_dimmed(bed_sea: SeaNumber, slide: SlideNumber?) -> Bool {
  @choice is some(chosen) and (chosen.sea != bed_sea or chosen.slide != slide)
}

// It's none for a band that was poured.
pub fn record_of(chosen: Choice) -> Slide? {
  slides = if @report is some(latest) and latest.sea == chosen.sea {
    latest.slides
  } else {
    @earlier_slides.get(chosen.sea) else panic("a band's sea has been reported")
  }

  slides.first_where(slide => slide.number == chosen.slide)
}

pub fn preview(chosen: Choice) { @previewed = chosen }
pub fn end_preview() { @previewed = none }

pub fn toggle_pin(chosen: Choice) {
  (@pinned, @previewed) = (if @pinned == chosen { none } else { some(chosen) }, none)
}

pub fn clear_spotlight() { (@pinned, @previewed) = (none, none) }

pub fn draw_on(canvas: HTMLCanvasElement) { @screen = canvas }
pub fn draw_core_on(canvas: HTMLCanvasElement) { @core_screen = canvas }
pub fn send(command: Command) { @commands.push(command) }
pub fn set_pace(chosen: Pace) { @pace = chosen }
pub fn set_autopilot(is_on: Bool) { @is_on_autopilot = is_on }
pub fn set_share(grain: Grain, share: Int) { @mix.add(grain, share - @mix.of(grain)) }

pub fn take_core(column: Column) {
  @core_site = column
  send(:core(column))
}

pub fn keep_core() {
  // A core is kept with the slides that were spent in the very report that it came from.
  claim before Rack.keep(_, kept_sea, core, _, spent) {
    old @report is some(showing)
      and kept_sea == showing.sea
      and identical(core, showing.core)
      and identical(spent, showing.spent)
  }

  if @can_keep and @report is some(showing) {
    @rack.keep(showing.sea, showing.core, showing.time, showing.spent)
  }
}

pub fn discard(letter: Letter) {
  @rack.discard(letter)
  let_go_of_core(:kept(letter))
}

fn let_go_of_core(source: Source) {
  if @pinned is some(chosen) and chosen.source == source { @pinned = none }
  if @previewed is some(chosen) and chosen.source == source { @previewed = none }
}

pub fn line_up_on(datum: Datum) { @rack.line_up_on(datum) }

// A band that goes from under the pointer never hears it leave.
pub fn set_rack_open(is_open: Bool) { (@is_rack_open, @previewed) = (is_open, none) }

pub fn start_new_sea() {
  claim identical(@rack, old @rack) and @sea == old @sea + 1

  clear_spotlight()
  @sea += 1
}

// A browser may take its GPU away, as after a long sleep, and then have none for a while.
task find_gpu {
  loop {
    @has_gpu = await gpu.start()
    if @has_gpu == true {
      await gpu.lost()
      @has_gpu = none
      @gpus_lost += 1
    }

    await sleep(2s)
  }
}

task play {
  restart on @sea

  number = @sea
  var survey = Survey(u16.wrap(number))
  loop {
    _ = await Window.next_frame()

    // With no GPU the sea is paused, but it still has to hear that a press has ended.
    pass_on_commands(edit survey, :paused)
    if @has_gpu == true and @screen is some(canvas) {
      await play_until_gpu_is_lost(number, edit survey, canvas)
    }
  }
}

fn play_until_gpu_is_lost(number: SeaNumber, edit survey: Survey, canvas: HTMLCanvasElement) {
  lost_before = @gpus_lost
  var painter = Painter(survey.sea)
  var last_frame = await Window.next_frame(), next_report = 0.0
  loop {
    now = await Window.next_frame()
    if @gpus_lost != lost_before { return }

    pass_on_commands(edit survey, @pace)
    survey.advance(min((now - last_frame) / 1000.0, longest_frame_seconds))
    @core_site = survey.core_site
    last_frame = now
    if now >= next_report {
      publish(Report(number, survey))
      next_report = now + report_every_ms
    }

    graphics.resize_to_display(canvas)
    painter.draw(canvas, survey, @spotlight)
  }
}

fn pass_on_commands(edit survey: Survey, chosen: Pace) {
  (survey.rate, survey.mix) = (chosen.rate, @mix)
  survey.is_student_free = @is_on_autopilot and @choice is none
  for command in replace(edit @commands, []) { survey.obey(command) }
}

// The core's picture and its labels come from the same report, so they always agree.
fn publish(latest: Report) {
  if @core_screen is some(canvas) {
    graphics.resize_to_display(canvas)
    core_log.draw(canvas, latest.core)
  }

  if @report is some(last) and last.sea != latest.sea {
    @earlier_slides[last.sea] = last.slides
    let_go_of_core(:today)
  }

  @report = latest
  @report_count += 1
}
