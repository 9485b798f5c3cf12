// What another project gets by adding this one. The code is in src/, where each type is described.
pub module

import time { Date }
import ./src/balance
import ./src/catalog
import ./src/contract
import ./src/event
import ./src/ledger
import ./src/problem
import ./src/reports
import ./src/standing

// Reports on the end of `date`, as if nothing later had happened yet. The history may be in any
// order, and events of the same date are taken as they're listed.
pub fn report(book: Book, date: Date) -> Report fails Refusal { reports.report(book, date) }

// Takes events one at a time, in order of date.
pub type Ledger = ledger.Ledger

// What goes in.
pub type Book = reports.Book
pub type Contract = contract.Contract
pub type Terms = contract.Terms
pub type Promise = contract.Promise
pub type PaidSpots = contract.PaidSpots
pub type PaidSpot = contract.PaidSpot
pub type Spot = catalog.Spot
pub type Event = event.Event
pub type Release = event.Release
pub type Postponement = event.Postponement
pub type Downloads = event.Downloads
pub type Recount = event.Recount
pub type Reading = event.Reading
pub type Offer = event.Offer
pub type Answer = event.Answer
pub type WriteOff = event.WriteOff

// What comes out.
pub type Report = reports.Report
pub type SponsorTotal = reports.SponsorTotal
pub type Standing = standing.Standing
pub type Status = standing.Status
pub type Refund = standing.Refund
pub type Campaign = standing.Campaign
pub type SpotStanding = standing.SpotStanding
pub type SpotState = standing.SpotState
pub type Shortfall = standing.Shortfall
pub type Balance = balance.Balance

// Why something was refused.
pub type Refusal = problem.Refusal
pub type Subject = problem.Subject
pub type Problem = problem.Problem

// The values that those are made of.
pub type Name = catalog.Name
pub type Count = balance.Count
pub type Positive = balance.Positive
pub type Money = balance.Money
