// Grows a stipple drawing from a grid of densities.

pub module

import ./core/dot
import ./core/drawing
import ./core/fate
import ./core/picture
import ./core/point
import ./core/settings
import ./core/tooling

pub type Cells = point.Cells
pub type Coordinate = point.Coordinate
pub type Point = point.Point

pub type Side = picture.Side
pub type Picture = picture.Picture
pub type PictureError = picture.PictureError

pub type Settings = settings.Settings
pub type SettingsError = settings.SettingsError

pub type Dot = dot.Dot
pub type Fate = fate.Fate
pub type Drawing = drawing.Drawing
pub type PinOutsideMask = drawing.PinOutsideMask

pub type Tooling = tooling.Tooling
pub type ToolingError = tooling.ToolingError
