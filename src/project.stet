// A project is one building, however many contractors are bidding on it.
import json { Json }
import time
import server/store
import ../share/addenda_so_far { AddendaSoFar }
import ../share/pricing { Usd }
import ../share/spelling
import ./addendum { IssuedAddendum, LatestAddendum, UndoneAddendum }
import ./sale { Sale }
import ./texts { Note, ShortText }

pub type ProjectName = Text
  where not it.is_blank() and it.char_count() <= 100, "Enter a name of up to 100 characters."

pub data ProjectDetails {
  name: ProjectName,
  location: ShortText = "",
  bid_date: time.Date,
  order_expected: time.Date? = none,
  notes: Note = "",
}

pub fn building_at(name: Str, location: Str) -> (Text, Text) {
  (spelling.key(name), spelling.key(location))
}

pub fn ProjectDetails.building(self) -> (Text, Text) { building_at(@name, @location) }

// A building may come up for bids again, and that's another job.
pub fn ProjectDetails.is_same_job(self, other: ProjectDetails) -> Bool {
  @bid_date == other.bid_date and @building() == other.building()
}

// The details that say which job a project is, just as they were typed.
pub data Job { name: Text, location: Text, bid_date: time.Date }

pub fn ProjectDetails.job(self) -> Job {
  Job { name: @name, location: @location, bid_date: @bid_date }
}

pub data Project {
  details: ProjectDetails,
  sale: Sale = Sale {},

  // This goes up whenever the sale changes, so a decision from an old screen can be recognized.
  version: Int = 0,

  // The project is chased, and not each quote, so there's one person and one date.
  chaser_id: Text,
  next_call: time.Date,
  addendum_count: Int = 0,
  latest_addendum: LatestAddendum = :unrecorded,
}

// Saved books call the version "revision", which in the code is only ever a quote's.
pub Project is store.Row { version as "revision" }

// A call that was planned for bid day moves with it, even on a closed project, which may be
// reopened. Once there's a winner, the call is about their order.
pub fn Project.set_details(edit self, take details: ProjectDetails) {
  if @sale.outcome.winner() is none and @next_call == @details.bid_date {
    @next_call = details.bid_date
  }

  @details = details
}

pub fn Project.addenda_so_far(self) -> AddendaSoFar {
  AddendaSoFar { count: @addendum_count, is_latest_undone: @latest_addendum is :undone }
}

// The version of a sale that a screen shows. A decision is sent with it.
pub data Standing { project_id: Text, version: Int }

// A page that an earlier release served sends it under that name.
pub Standing is Json { version as "revision" }

pub type Action =
  | opened
  | edited
  | quoted
  | revised
  | withdrew
  | restored
  | named_winner
  | recorded_order
  | recorded_loss
  | reopened_bidding
  | canceled_order
  | took_back_loss
  | called
  | replanned
  | moved_out
  | moved_in
  | merged_out
  | merged_in
  | took_over
  | renamed(new_name: Text)
  | edited_ordered_job(was: Job)
  | issued_addendum(IssuedAddendum)
  | checked
  | undid_addendum(UndoneAddendum)

// Something that was done to a project. `subject` is whatever it was done about, such as a
// contractor, by the name that they had at the time.
pub data Event { action: Action, subject: Text = "", amount: Usd? = none, note: Text = "" }

pub data HistoryEntry { user_id: Text, at: Moment, event: Event }
