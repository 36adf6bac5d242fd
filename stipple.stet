// Grows a stipple drawing from a grid of densities.

pub module

import ./core/picture
import ./core/point

pub type Side = picture.Side

pub type Cells = point.Cells
pub type Coordinate = point.Coordinate
pub type Point = point.Point
pub type Picture = picture.Picture
pub type PictureError = picture.PictureError
