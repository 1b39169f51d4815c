// The scale that the street is being held at, if any. It outlasts the town, but not the visit.
import ../rules/camera { Camera }
import ../rules/frame { Frame }
import ./lesson
import ./playback

pub var held: Camera? = none

pub fn take_hold() {
  @held = Camera.following(Frame(lesson.town.parade, lesson.payout.after, playback.now.progress))
}

pub fn release() { @held = none }
