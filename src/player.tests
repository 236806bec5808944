// A plain version of what the keys do on a board, as README.md and NOTES.md describe them.
import ./keyboard
import ./method { Call, MethodText }
import ./model { Model }
import ./row { Gap }

// Notation to type, which may or may not suit the stage and the leads that have been rung.
pub table Field | text: Str? {
  unchanged     | none
  blank         | ""
  cross         | "x"
  one_change    | "1"
  hunt          | "-1"
  odd_hunt      | "3 1"
  fourths       | "4"
  seconds       | "12"
  two_changes   | "3.123"
  grandsire     | "3,1.5.1.5.1"
  cambridge     | "-3-4-2-3-4-5,2"
  unpaired      | "13"
}

pub data Typed { lead: Field, bob: Field, single: Field }

fn Typed.keys(self) -> Text {
  [@lead, @bob, @single]
    .map(field => field.text.map(text => keyboard.clear_field + text) else "")
    .join("\t")
}

fn Typed.over(self, method: MethodText) -> MethodText {
  MethodText {
    lead: @lead.text else method.lead,
    bob: @bob.text else method.bob,
    single: @single.text else method.single,
  }
}

pub type Press =
  | swap(Gap)
  | swap_at_cursor
  | swap_all
  | enter
  | lead(Call)
  | backspace
  | put_back
  | fold
  | escape
  | unfold
  | follow
  | up
  | down
  | left
  | right
  | page_up
  | page_down
  | go_to_top
  | go_to_end
  // Each of these opens a dialog if it can, types at it, and backs out.
  | nearly_save
  | nearly_quit
  | read_help
  | nearly_change_method
  // This fills in the dialog and presses Enter, and then backs out if it's refused.
  | change_method(Typed)

pub data ChosenFold { start: Int, times: Int = 2 }

pub data Player {
  // The composition as it was before each row, lead and fold, and then as it is.
  history: List<Model>,
  // The composition as it was before each Backspace that can still be put back, with the latest
  // last.
  waiting: List<Model> = [],
  // The gaps to swap for the next row, in order.
  draft: List<Int> = [],
  cursor: Int = 0,
  chosen_fold: ChosenFold? = none,
  shows_every_row: Bool = false,
  followed: Int? = none,
  may_be_scrolled: Bool = false,
  // Whether the status line is saying why the last key did nothing.
  was_refused: Bool = false,
  found_nothing_waiting: Bool = false,
}

pub fn Player.new(stage: Int) -> Player { Player { history: [Model.new(stage)] } }

pub fn Player.now(self) -> read Model { @history[@history.size - 1] }

// Returns what the chosen fold would make, or none if there's none or it would be refused.
pub fn Player.preview(self) -> Model? {
  chosen = try @chosen_fold
  @now().after_fold(chosen.start, chosen.times)
}

// Returns what r would make. The method stays as it is, and every lead has to be one of its leads.
pub fn Player.after_put_back(self) -> Model? {
  taken = try @waiting.last()
  taken.after_method(@now().method)
}

// Returns what the terminal sends. It's nothing for a press that would leave the board.
pub fn Player.keys_for(self, press: Press) -> Text {
  has_rows = @now().length() > 0
  match press {
    :swap(gap) => "{gap + 1}"
    :swap_at_cursor => " "
    :swap_all => "x"
    :enter => "\r"
    :lead(call) => call.name[..1].upper_ascii()
    :backspace => keyboard.backspace
    :put_back => "r"
    :fold => "f"
    :escape if @chosen_fold is not none => keyboard.escape
    :escape => if has_rows { "{keyboard.escape}n" } else { "" }
    :unfold => "v"
    :follow => "b"
    :up => keyboard.up
    :down => keyboard.down
    :left => keyboard.left
    :right => keyboard.right
    :page_up => keyboard.page_up
    :page_down => keyboard.page_down
    :go_to_top => keyboard.home
    :go_to_end => keyboard.end
    :nearly_save => if @now().is_home() { "sx1r{keyboard.backspace}{keyboard.escape}" } else { "s" }
    :nearly_quit => if has_rows { "qr1\r{keyboard.backspace}n" } else { "" }
    :read_help => "?r1\r{keyboard.backspace}{keyboard.escape}"
    :nearly_change_method | :change_method(_) if @chosen_fold is not none or @now().is_home() => "m"
    :nearly_change_method => "mx\tPrq{keyboard.backspace}{keyboard.escape}"
    :change_method(typed) => {
      is_accepted = @now().after_method(typed.over(@now().method)) is not none
      "m{typed.keys()}\r{if is_accepted { "" } else { keyboard.escape }}"
    }
  }
}

fn Player.is_refused(self, press: Press) -> Bool {
  if @chosen_fold is not none { return false }

  now = @now()
  match press {
    :swap(gap) => now.is_home() or gap + 1 >= now.stage()
    :swap_at_cursor | :swap_all | :nearly_change_method | :change_method(_) => now.is_home()
    :enter => now.after_swaps(@draft) is none
    :lead(call) => now.after_lead(call) is none
    :put_back => @after_put_back() is none
    :fold => now.is_home() or now.length() == 0
    :nearly_save => not now.is_home()
    else => false
  }
}

pub fn Player.press(edit self, press: Press) {
  if not @keys_for(press).is_empty() {
    @was_refused = @is_refused(press)
    @found_nothing_waiting = @was_refused and press == :put_back and @waiting.is_empty()
  }

  if press == :unfold { @shows_every_row = not @shows_every_row }
  if press == :follow {
    @followed = if @followed == @now().stage() { none } else { (@followed else 0) + 1 }
  }

  if @chosen_fold is not none { @press_in_fold(press) } else { @press_in_row(press) }
}

fn Player.press_in_fold(edit self, press: Press) {
  chosen = @chosen_fold else panic("no fold is being chosen")
  starts = @now().passage_starts()
  match press {
    :up => if starts.last_where(start => start < chosen.start) is some(start) {
      @chosen_fold = ChosenFold { start }
    }
    :down => if starts.first_where(start => start > chosen.start) is some(start) {
      @chosen_fold = ChosenFold { start }
    }
    :page_up => for _ in 0..10 { @press_in_fold(:up) }
    :page_down => for _ in 0..10 { @press_in_fold(:down) }
    :go_to_top => if chosen.start != 0 { @chosen_fold = ChosenFold { start: 0 } }
    :go_to_end => for _ in starts { @press_in_fold(:down) }
    :left => @chosen_fold = ChosenFold { ..chosen, times: max(chosen.times - 1, 2) }
    :right => if @preview() is not none {
      @chosen_fold = ChosenFold { ..chosen, times: chosen.times + 1 }
    }
    :enter => if @preview() is some(folded) {
      @make(folded)
      @chosen_fold = none
    }
    :escape => @chosen_fold = none
    else => {}
  }
}

fn Player.press_in_row(edit self, press: Press) {
  gaps = @now().stage() - 1
  match press {
    :swap(gap) => @toggle(gap)
    :swap_at_cursor => @toggle(@cursor)
    :swap_all => if not @now().is_home() {
      from_front = [0, 2, 4, 6].filter(gap => gap < gaps)
      @choose(if @draft == from_front { [1, 3, 5].filter(gap => gap < gaps) } else { from_front })
    }
    :enter => if @now().after_swaps(@draft) is some(next) { @make(next) }
    :lead(call) => if @now().after_lead(call) is some(next) { @make(next) }
    :change_method(typed) => {
      method = typed.over(@now().method)
      if not @now().is_home() and @now().after_method(method) is not none {
        for edit model in @history { model.method = method }
      }
    }
    :backspace => {
      if @draft.is_empty() and @history.size > 1 {
        @waiting.push(@history.remove(@history.size - 1))
      }

      @choose([])
    }
    :put_back => if @after_put_back() is some(next) {
      _ = @waiting.pop()
      @history.push(next)
      @choose([])
    }
    :fold => if @now().length() > 0 and not @now().is_home() {
      (@chosen_fold, @may_be_scrolled) = (ChosenFold { start: 0 }, false)
    }
    :left => (@cursor, @may_be_scrolled) = ((@cursor + gaps - 1) % gaps, false)
    :right => (@cursor, @may_be_scrolled) = ((@cursor + 1) % gaps, false)
    :up | :page_up | :go_to_top => @may_be_scrolled = true
    :go_to_end => @may_be_scrolled = false
    else => {}
  }
}

fn Player.make(edit self, next: Model) {
  @history.push(next)
  @waiting.clear()
  @choose([])
}

fn Player.toggle(edit self, gap: Int) {
  if @now().is_home() or gap + 1 >= @now().stage() { return }

  apart = @draft.filter(other => (other - gap).abs() > 1)
  @choose(if @draft.has(gap) { apart } else { (apart + [gap]).sorted() })
  @cursor = gap
}

fn Player.choose(edit self, draft: [Int]) { (@draft, @may_be_scrolled) = (draft, false) }
