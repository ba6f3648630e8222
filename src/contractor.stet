// A contractor is a customer who bids on projects, and asks us for prices.
import email
import ./texts { ShortText }

pub type CompanyName = Text
  where not it.is_blank() and it.char_count() <= 80, "Enter a name of up to 80 characters."

pub data ContractorDetails {
  name: CompanyName,
  contact: ShortText = "",
  phone: ShortText = "",
  email: email.Email? = none,
}

// The saved row. The page only ever sees and sets its details.
pub data Contractor { details: ContractorDetails }
