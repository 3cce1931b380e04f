// Follows haggling over secondhand clothes, and says which prices are still binding and what each
// person may do. Start with `Market`, or with `Replay` for a log of events.
//
// This is all that other projects can see. Each type is described where it's declared, in src/.
pub module

import ./src/actions
import ./src/book
import ./src/events
import ./src/market
import ./src/policy
import ./src/replay
import ./src/terms

pub type Market = market.Market
pub type TimeWentBack = market.TimeWentBack

// Names and amounts.
pub type Person = terms.Person
pub type GarmentId = terms.GarmentId
pub type OfferId = terms.OfferId
pub type Money = terms.Money
pub type Price = terms.Price

// The operator's rules.
pub type Policy = policy.Policy
pub type LowballLimit = policy.LowballLimit
pub type Period = policy.Period
pub type Percent = policy.Percent

// What people ask for.
pub type Action = actions.Action
pub type NewListing = actions.NewListing
pub type NewPrice = actions.NewPrice
pub type Revision = actions.Revision
pub type Removal = actions.Removal
pub type Relisting = actions.Relisting
pub type Bid = actions.Bid
pub type Seen = actions.Seen
pub type Counter = actions.Counter
pub type Reply = actions.Reply
pub type NewDeadline = actions.NewDeadline

// What they're told.
pub type Notice = terms.Notice
pub type RequestNews = terms.RequestNews
pub type Refusal = actions.Refusal
pub type Move = market.Move
pub type PriceRange = terms.PriceRange

// The record of listings, offers and deals.
pub type Book = book.Book
pub type Listing = terms.Listing
pub type Description = terms.Description
pub type Availability = terms.Availability
pub type Offer = terms.Offer
pub type Terms = terms.Terms
pub type Topic = terms.Topic
pub type Side = terms.Side
pub type Status = terms.Status
pub type Cause = terms.Cause
pub type Request = terms.Request

// Playing a log.
pub type Replay = replay.Replay
pub type Event = events.Event
pub type Step = replay.Step
pub type Outcome = replay.Outcome
