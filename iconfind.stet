// Finds a small picture in a screenshot, despite changes in brightness, and says when the match is
// ambiguous.

pub module

import ./picture
import ./reference
import ./score

pub type Picture = picture.Picture
pub type Format = picture.Format
pub type BadSize = picture.BadSize
pub type Point = picture.Point
pub type Rect = picture.Rect
pub type Reference = reference.Reference
pub type MinAlpha = reference.MinAlpha
pub type Featureless = reference.Featureless
pub type Score = score.Score
