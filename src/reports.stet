// The routes that show certificates, their chains and the notices about them.
import csv
import error
import json { Json }
import server/http { Request, Response, SignedIn }
import server/sheets
import server/verbs { Verbs }
import ./certificate { Certificates, is_leaf }
import ./chains { Chain, End, chain_of, chain_of_row }
import ./notices { Status }
import ./state { database }

pub fn add_routes(edit router: http.Router<Text>) {
  router.read("GET /chain", show_chain)

  // These may have to look at every row.
  router.with(http.Options { slow: :finish }, group => {
    group.read("GET /certificates", list)
    group.read("GET /leaves.csv", export_leaves)
    group.read("GET /notices", list_notices)
  })
}

type Problem = missing_issuer | issuer_loop

// A certificate, and what its chain means for it. `limited_by` is the certificate whose expiry is
// the effective one.
data Standing {
  subject: Text,
  issuer: Text,
  expires_at: Moment,
  owner: Text,
  team: Text?,
  is_leaf: Bool,
  effective_expiry: Moment?,
  limited_by: Text?,
  broken: Problem?,
  missing_issuer: Text?,
}

Standing is Json { writes_null = true }

table problem(end: End) -> Problem? {
  :root           => none
  :missing_issuer => :missing_issuer
  :issuer_loop    => :issuer_loop
}

fn standing(certificates: Certificates, chain: Chain) -> Standing {
  own = chain.links[0]
  Standing {
    subject: own.subject,
    issuer: own.certificate.issuer,
    expires_at: own.certificate.expires_at,
    owner: own.certificate.owner,
    team: own.certificate.team,
    is_leaf: is_leaf(certificates, own.subject),
    effective_expiry: chain.effective_expiry(),
    limited_by: if chain.end is :root {
      chain.links[chain.first_to_expire()].subject
    } else {
      none
    },
    broken: problem(chain.end),
    missing_issuer: chain.missing_issuer(),
  }
}

// A subject goes in the query and not the path, where "." or a slash would mean something else.
pub data Named is http.Query { subject: Text }

data LinkView is Json { subject: Text, expires_at: Moment }
data ChainView is Json { certificate: Standing, chain: List<LinkView> }

fn show_chain(_: SignedIn<Text>, request: Request, named: Named) -> ChainView {
  database.read(request, state => {
    chain = error.found(chain_of(state.certificates, named.subject))
    links = chain.links.map(link => {
      LinkView { subject: link.subject, expires_at: link.certificate.expires_at }
    })

    ChainView { certificate: standing(state.certificates, chain), chain: links }
  })
}

type PageSize = Int where 1 <= it <= 1_000

type Filter = leaves | broken
data Wanted is http.Query { only: Filter?, from: Text = "", limit: PageSize = 100 }

data Listing { certificates: List<Standing>, next: Text? }
Listing is Json { writes_null = true }

fn list(_: SignedIn<Text>, request: Request, wanted: Wanted) -> Listing {
  database.read(request, state => {
    page = state.certificates.all().page(wanted.from, wanted.limit, (subject, _) => {
      found = standing(state.certificates, chain_of_row(state.certificates, subject))
      is_wanted = match wanted.only {
        none => true
        some(:leaves) => found.is_leaf
        some(:broken) => found.broken is not none
      }

      if is_wanted { found } else { none }
    })

    Listing { certificates: page.items, next: page.next }
  })
}

const columns: List<Text> = [
  "subject",
  "issuer",
  "owner",
  "expires_at",
  "effective_expiry",
  "limited_by",
  "broken",
  "missing_issuer",
]

fn Standing.cells(self) -> List<Text> {
  [
    @subject,
    @issuer,
    @owner,
    "{@expires_at}",
    @effective_expiry.map(expiry => "{expiry}") else "",
    @limited_by else "",
    @broken?.name else "",
    @missing_issuer else "",
  ]
}

fn export_leaves(_: SignedIn<Text>, request: Request) -> Response {
  database.read(request, state => {
    // A sheet for people keeps a subject such as "=1+1" from running as a formula.
    var sheet = csv.Writer.for_people(',')
    sheet.write_row(columns)
    for row in state.certificates.all() {
      found = standing(state.certificates, chain_of_row(state.certificates, row.key()))
      if found.is_leaf { sheet.write_row(found.cells()) }
    }

    sheets.download("leaves.csv", sheet)
  })
}

data WantedNotices is http.Query { status: Status?, from: Text = "", limit: PageSize = 100 }

data NoticeView is Json {
  subject: Text,
  expires_at: Moment,
  owner: Text,
  days: Int,
  issued_at: Moment,
  status: Status,
}

data NoticeListing { notices: List<NoticeView>, next: Text? }
NoticeListing is Json { writes_null = true }

// Those about the latest expiry come first.
fn list_notices(_: SignedIn<Text>, request: Request, wanted: WantedNotices) -> NoticeListing {
  database.read(request, state => {
    rows = state.notices.rows.all().reversed()
    page = rows.page(wanted.from, wanted.limit, (warning, notice) => {
      if wanted.status is some(status) and status != notice.status { return none }
      some(NoticeView {
        subject: warning.subject,
        expires_at: warning.expires_at,
        owner: warning.owner,
        days: warning.days,
        issued_at: notice.issued_at,
        status: notice.status,
      })
    })

    NoticeListing { notices: page.items, next: page.next }
  })
}
