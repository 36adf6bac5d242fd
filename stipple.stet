// Grows a stipple drawing from a grid of densities.

pub module

import ./core/cutting
import ./core/dot
import ./core/drawing
import ./core/fate
import ./core/picture
import ./core/plan
import ./core/point
import ./core/settings
import ./core/stops
import ./core/tooling

pub type Cells = point.Cells
pub type Coordinate = point.Coordinate
pub type Point = point.Point
pub type Side = point.Side

pub type Picture = picture.Picture
pub type PictureError = picture.PictureError

pub type Settings = settings.Settings
pub type SettingsError = settings.SettingsError

pub type Dot = dot.Dot
pub type Fate = fate.Fate
pub type Drawing = drawing.Drawing
pub type PinOutsideMask = drawing.PinOutsideMask

pub type Tooling = tooling.Tooling
pub type ToolingError = tooling.ToolingError
pub type Plan = plan.Plan
pub type Hole = plan.Hole
pub type LeftOut = plan.LeftOut
pub type DrillCount = plan.DrillCount
pub type Reason = cutting.Reason
pub type PinDoesNotFit = cutting.PinDoesNotFit
pub type BadIncrement = stops.BadIncrement
pub type PinBetweenStops = stops.PinBetweenStops
