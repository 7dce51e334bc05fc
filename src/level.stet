// How well the computer plays. The gentler levels follow habits that a person can learn.
pub type Level = easy | normal | perfect
