// The routes that show certificates, their chains and the notices about them.
import csv
import error
import json { Json }
import server/http { Request, Response, SignedIn }
import server/sheets
import server/verbs { Verbs }
import ./certificate { Certificates, Id, Kind, is_leaf, read_key_id }
import ./chains { Chain, Link, Problem, chain_of, chain_of_row, is_chain_of, is_root, name_above }
import ./notices { Status }
import ./outlooks { Known, Outlook, is_outlook_of, outlook_of }
import ./query { NoNames, Only }
import ./state { database }

pub fn add_routes(edit router: http.Router<Text>) {
  router.read("GET /chain", show_chain)

  // These may have to look at every row. Only the work inside `database.read` may run long, so each
  // writes its response there.
  router.with(http.Options { slow: :finish }, group => {
    group.read("GET /certificates", list)
    group.read("GET /below", list_below)
    group.read("GET /notices", list_notices)

    // The largest sheet is 170 MB, and takes a few times that while it grows.
    group.with(
      http.Options { memory: 1 << 30 },
      roomy => roomy.read("GET /leaves.csv", export_leaves),
    )
  })
}

// A certificate, and what its chain means for it. `limited_by` is the certificate whose expiry is
// the effective one.
pub data Standing {
  subject: Text,
  key_id: Text?,
  issuer: Text,
  issuer_key_id: Text?,
  expires_at: Moment,
  owner: Text,
  team: Text?,
  kind: Kind?,
  auto_renew: Bool,
  is_leaf: Bool,
  effective_expiry: Moment?,
  limited_by: Text?,
  limited_by_key_id: Text?,
  broken: Problem?,
  missing_issuer: Text?,
  missing_key_id: Text?,
}

pub Standing is Json { writes_null = true }

pub fn Standing.id(self) -> Id { Id(@subject, @key_id) }

fn standing(certificates: Certificates, own: Link, outlook: Outlook) -> Standing {
  proved require certificates.row(own.id) == own.certificate
  proved require is_outlook_of(certificates, own.id, outlook)

  claim is_true_of(certificates, result) and result.id() == own.id

  limit = if outlook is :limited_by(id, _) { some(id) } else { none }
  missing = if outlook is :broken(_, issuer) { issuer } else { none }
  Standing {
    subject: own.id.subject,
    key_id: own.id.key_id(),
    issuer: own.certificate.issuer,
    issuer_key_id: own.certificate.issuer_key_id,
    expires_at: own.certificate.expires_at,
    owner: own.certificate.owner,
    team: own.certificate.team,
    kind: own.certificate.kind,
    auto_renew: own.certificate.auto_renew,
    is_leaf: is_leaf(certificates, own.id),
    effective_expiry: if outlook is :limited_by(_, expiry) { expiry } else { none },
    limited_by: limit?.subject,
    limited_by_key_id: limit?.key_id(),
    broken: if outlook is :broken(problem, _) { problem } else { none },
    missing_issuer: missing?.subject,
    missing_key_id: missing?.key_id(),
  }
}

// Returns the standing of the certificate that a chain starts at.
fn standing_in(certificates: Certificates, chain: Chain) -> Standing {
  proved require is_chain_of(certificates, chain.links[0].id, chain)

  claim is_true_of(certificates, result) and result.id() == chain.links[0].id

  own = chain.links[0]
  proof chains.is_only_chain(certificates, own.id, chain)
  standing(certificates, own, outlook_of(chain))
}

pub fn standing_of_row(certificates: Certificates, id: Id) -> Standing {
  claim is_true_of(certificates, result) and result.id() == id

  standing_in(certificates, chain_of_row(certificates, id))
}

// A subject goes in the query and not the path, where "." or a slash would mean something else.
pub data Named { subject: Text, key_id: Text? }

// A script whose `key_id` is empty by mistake mustn't remove the certificate that has none.
pub Named is http.Query { null_is_none = false }

pub fn Named.id(self) -> Id { Id(@subject, read_key_id("key_id", @key_id)) }

data LinkView { subject: Text, key_id: Text?, expires_at: Moment }
LinkView is Json { writes_null = true }

data ChainView is Json { certificate: Standing, chain: List<LinkView> }

fn show_chain(_: SignedIn<Text>, request: Request, _: Only<Named>, named: Named) -> ChainView {
  id = named.id()
  database.read(request, state => error.found(chain_view(state.certificates, id)))
}

fn chain_view(certificates: Certificates, id: Id) -> ChainView? {
  claim (result is none) == (certificates.row(id) is none)
  claim if result is some(view) {
    is_true_of(certificates, view.certificate) and view.certificate.id() == id
  }

  chain = try chain_of(certificates, id)
  links = chain.links.map(link => {
    LinkView {
      subject: link.id.subject,
      key_id: link.id.key_id(),
      expires_at: link.certificate.expires_at,
    }
  })

  ChainView { certificate: standing_in(certificates, chain), chain: links }
}

type PageSize = Int where 1 <= it <= 1_000

type Filter = leaves | broken
data Wanted is http.Query { only: Filter?, from: Text = "", limit: PageSize = 100 }

data Listing { certificates: List<Standing>, next: Text? }
Listing is Json { writes_null = true }

fn list(_: SignedIn<Text>, request: Request, _: Only<Wanted>, wanted: Wanted) -> Response {
  database.read(request, state => http.json_of(200, listing(state.certificates, wanted)))
}

fn listing(certificates: Certificates, wanted: Wanted) -> Listing {
  claim every shown in result.certificates { is_true_of(certificates, shown) }

  var known = Known()
  page = certificates.all().page(wanted.from, wanted.limit, (id, certificate) => {
    invariant outlooks.is_right(known, certificates)

    is_wanted = match wanted.only {
      none => true
      some(:leaves) => is_leaf(certificates, id)
      some(:broken) =>
        outlooks.find(certificates, edit known, Link { id, certificate }) is :broken(_, _)
    }

    if is_wanted { some(copy id) } else { none }
  })

  Listing { certificates: standings(certificates, page.items), next: page.next }
}

data WantedPage is http.Query { from: Text = "", limit: PageSize = 100 }

data ListingBelow { certificates: List<Standing>, next: Text?, total: Int }
ListingBelow is Json { writes_null = true }

fn list_below(
  _: SignedIn<Text>,
  request: Request,
  _: Only<Named, WantedPage>,
  named: Named,
  wanted: WantedPage,
) -> Response {
  id = named.id()
  database.read(request, state => {
    http.json_of(200, error.found(listing_below(state.certificates, id, wanted)))
  })
}

fn listing_below(certificates: Certificates, top: Id, wanted: WantedPage) -> ListingBelow? {
  claim (result is none) == (certificates.row(top) is none)
  claim if result is some(listed) {
    every shown in listed.certificates {
      is_true_of(certificates, shown)
        and shown.is_leaf
        and shown.id() != top
        and chains.is_under(certificates, shown.id(), [top])
    } and listed.total == chains.leaves_below(certificates, top).size
  }

  if not certificates.has(top) { return none }
  leaves = chains.leaves_below(certificates, top)
  page = certificates.all().page(wanted.from, wanted.limit, (id, _) => {
    if leaves.has(id) { some(copy id) } else { none }
  })

  ListingBelow {
    certificates: standings(certificates, page.items),
    next: page.next,
    total: leaves.size,
  }
}

fn standings(certificates: Certificates, ids: [Id]) -> List<Standing> {
  claim every shown in result { is_true_of(certificates, shown) and ids.has(shown.id()) }

  var found = List<Standing>()
  for id in ids { found.push(standing_of_row(certificates, id)) }

  found
}

const columns: List<Text> = [
  "subject",
  "issuer",
  "owner",
  "expires_at",
  "effective_expiry",
  "limited_by",
  "broken",
  "missing_issuer",
]

fn Standing.cells(self) -> List<Text> {
  claim result.size == columns.size
  claim every at, heading in columns { @belongs_under(heading, result[at]) }

  [
    @subject,
    @issuer,
    @owner,
    "{@expires_at}",
    @effective_expiry.map(expiry => "{expiry}") else "",
    @limited_by else "",
    @broken?.name else "",
    @missing_issuer else "",
  ]
}

fn export_leaves(_: SignedIn<Text>, request: Request, _: Only<NoNames>) -> Response {
  database.read(
    request,
    state => sheets.download("leaves.csv", sheet_of_leaves(state.certificates)),
  )
}

fn sheet_of_leaves(certificates: Certificates) -> csv.Writer {
  // Each row that's written is true of a leaf, and no leaf is left out.
  claim before write_leaf(_, found) { is_true_of(certificates, found) and found.is_leaf }
  claim every leaf: Id {
    if certificates.row(leaf) is not none and is_leaf(certificates, leaf) {
      any write_leaf(_, found) returned _ { found.id() == leaf }
    }
  }

  // Nothing that anyone else registers can take my leaf off the sheet.
  claim every mine: Id {
    if certificates.row(mine)?.kind is some(:leaf) {
      any write_leaf(_, found) returned _ { found.id() == mine }
    }
  }

  claim never uses Standing.cells except [write_leaf]

  // A sheet for people keeps a subject such as "=1+1" from running as a formula.
  var sheet = csv.Writer.for_people(',')
  sheet.write_row(columns)
  var known = Known()
  for row in certificates.all() {
    invariant outlooks.is_right(known, certificates)

    link = Link { id: row.key(), certificate: row.value() }
    found = standing(certificates, link, outlooks.find(certificates, edit known, link))
    if found.is_leaf { write_leaf(edit sheet, found) }
  }

  sheet
}

fn write_leaf(edit sheet: csv.Writer, found: Standing) {
  claim csv.Writer.write_row.calls.size == 1
  claim before csv.Writer.write_row(_, cells) { cells == found.cells() }

  sheet.write_row(found.cells())
}

data WantedNotices is http.Query { status: Status?, from: Text = "", limit: PageSize = 100 }

data NoticeView is Json {
  subject: Text,
  expires_at: Moment,
  owner: Text,
  days: Int,
  issued_at: Moment,
  status: Status,
}

data NoticeListing { notices: List<NoticeView>, next: Text? }
NoticeListing is Json { writes_null = true }

// Those about the latest expiry come first.
fn list_notices(
  _: SignedIn<Text>,
  request: Request,
  _: Only<WantedNotices>,
  wanted: WantedNotices,
) -> Response {
  database.read(request, state => {
    rows = state.notices.rows.all().reversed()
    page = rows.page(wanted.from, wanted.limit, (warning, notice) => {
      if wanted.status is some(status) and status != notice.status { return none }
      some(NoticeView {
        subject: warning.subject,
        expires_at: warning.expires_at,
        owner: warning.owner,
        days: warning.days,
        issued_at: notice.issued_at,
        status: notice.status,
      })
    })

    http.json_of(200, NoticeListing { notices: page.items, next: page.next })
  })
}

// ## What's proved

// This is what a user is told about a stored certificate, and all of it is right.
pub spec fn is_true_of(certificates: Certificates, found: Standing) -> Bool {
  certificates.row(found.id()) is not none and every chain: Chain {
    if is_chain_of(certificates, found.id(), chain) { shows(found, certificates, chain) }
  }
}

spec fn shows(found: Standing, certificates: Certificates, chain: Chain) -> Bool {
  own = chain.links[0]
  top = chain.links[chain.links.size - 1]
  limit = chain.links[chain.first_to_expire()]
  found.subject == own.id.subject
    and found.key_id == own.id.key_id()
    and found.issuer == own.certificate.issuer
    and found.issuer_key_id == own.certificate.issuer_key_id
    and found.expires_at == own.certificate.expires_at
    and found.owner == own.certificate.owner
    and found.team == own.certificate.team
    and found.kind == own.certificate.kind
    and found.auto_renew == own.certificate.auto_renew
    and found.is_leaf == is_leaf(certificates, own.id)
    and found.effective_expiry == chain.effective_expiry()
    and match chain.broken {
      none => found.broken is none
        and found.missing_issuer is none
        and found.missing_key_id is none
        and found.limited_by == limit.id.subject
        and found.limited_by_key_id == limit.id.key_id()
      some(:missing_issuer) => found.broken == some(:missing_issuer)
        and found.missing_issuer == top.certificate.issuer
        and found.missing_key_id == top.certificate.issuer_key_id
        and found.limited_by is none
        and found.limited_by_key_id is none
      some(:issuer_loop) => found.broken == some(:issuer_loop)
        and found.missing_issuer is none
        and found.missing_key_id is none
        and found.limited_by is none
        and found.limited_by_key_id is none
    }
}

spec fn Standing.belongs_under(self, heading: Str, cell: Str) -> Bool {
  match heading {
    "subject" => cell == @subject
    "issuer" => cell == @issuer
    "owner" => cell == @owner
    "expires_at" => cell == "{@expires_at}"
    "effective_expiry" => if @effective_expiry is some(at) { cell == "{at}" } else { cell == "" }
    "limited_by" => cell == (@limited_by else "")
    "broken" => match @broken {
      none => cell == ""
      some(:missing_issuer) => cell == "missing_issuer"
      some(:issuer_loop) => cell == "issuer_loop"
    }
    "missing_issuer" => cell == (@missing_issuer else "")
    else => false
  }
}

// The spec's two rules about an effective expiry, for what a user is shown and the stored rows.
pub proof fn what_is_shown_is_safe(certificates: Certificates, found: Standing, steps: Size) {
  require is_true_of(certificates, found) and chain_of(certificates, found.id()) is not none

  claim (found.effective_expiry is none) == (found.broken is not none)
  claim if found.effective_expiry is some(expiry) {
    name_above(certificates, found.id(), steps) is some(name)
      and certificates.row(name) is some(certificate)
      and expiry <= certificate.expires_at
  }

  // It's called broken just when its issuers never lead to a root.
  claim if found.broken is none {
    any up: Size {
      name_above(certificates, found.id(), up) is some(name) and is_root(certificates, name)
    }
  } else {
    not (name_above(certificates, found.id(), steps) is some(name) and is_root(certificates, name))
  }

  chains.nothing_above_expires_sooner(certificates, found.id(), steps)
  chains.only_broken_chains_have_no_expiry(certificates, found.id(), steps)
}
