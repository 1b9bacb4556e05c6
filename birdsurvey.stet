// What other programs import. Start from `Atlas.parse`, or build a Square from a Survey.

pub module

import ./src/atlas
import ./src/needs
import ./src/outlook
import ./src/overlaps
import ./src/protocol
import ./src/rota
import ./src/sessions
import ./src/survey
import ./src/times
import ./src/trips
import ./src/volunteers

// The organizer's files.
pub type Atlas = atlas.Atlas
pub type BadInput = atlas.BadInput
pub type Files = atlas.Files
pub type Source = atlas.Source

// The protocol.
pub type Edge = protocol.Edge
pub type Length = protocol.Length
pub type Offset = protocol.Offset
pub type Protocol = protocol.Protocol
pub type Season = protocol.Season
pub type SunEvent = protocol.SunEvent
pub type Target = protocol.Target
pub type Window = protocol.Window

// The calendar.
pub type Credit = overlaps.Credit
pub type MissingSun = sessions.MissingSun
pub type Session = sessions.Session
pub type SharedMinute = overlaps.SharedMinute
pub type Sun = protocol.Sun
pub type SunMinute = protocol.SunMinute
pub type SunTable = protocol.SunTable
pub type Survey = survey.Survey

// A square, and what counts in it.
pub type ChosenVisit = survey.ChosenVisit
pub type Outing = survey.Outing
pub type Progress = survey.Progress
pub type Square = survey.Square
pub type TrimmedOuting = survey.TrimmedOuting

// What remains.
pub type Need = needs.Need
pub type Opening = outlook.Opening
pub type Outlook = outlook.Outlook

// Who goes where.
pub type BadFreeHours = atlas.BadFreeHours
pub type FreeHours = volunteers.FreeHours
pub type Rota = rota.Rota
pub type Standing = rota.Standing
pub type Travel = trips.Travel
pub type Trip = trips.Trip
pub type UnknownVolunteer = rota.UnknownVolunteer

// Sets of minutes.
pub type Minute = times.Minute
pub type Span = times.Span
pub type Times = times.Times
