# What the scripts in test/ use to start and call the built server.
export MAIL_FROM=certs@example.com SMTP=log

# Waits up to a minute for a command to succeed.
eventually() {
  for _ in $(seq 300); do
    if "$@" >/dev/null 2>&1; then return; fi
    sleep 0.2
  done
  echo "never true: $*" >&2
  cat server.log >&2
  exit 1
}

# Takes the time between sweeps.
start() {
  CHECK_EVERY=$1 "$PROGRAM" >>server.log 2>&1 &
  server=$!
  trap 'kill -9 $server 2>/dev/null || true' EXIT
  eventually curl -fs "$URL/healthz"
}

stop() {
  kill $server
  wait $server
}

crash() {
  kill -9 $server
  wait $server || true
}

call() {
  path=$1
  shift
  curl -fsS -H "Authorization: Bearer $token" "$URL$path" "$@"
}

post() { call "$1" -H 'Content-Type: application/json' -d "$2"; }
field() { sed "s/.*\"$1\":\"\([^\"]*\)\".*/\1/"; }

register() {
  post /certificates \
    "{\"subject\":\"$1\",\"issuer\":\"$2\",\"expires_at\":\"$3-01-01T00:00:00Z\",\"owner\":\"$4\"}"
}

log_in() { token=$(curl -fsS "$URL/login" -d "name=admin&password=a+long+password" | field token); }

# Whether this address has been sent a mail.
is_sent() { call '/notices?status=sent' | grep -q "$1"; }

# Starts on an older release's data folder, from this archive in data/, and logs in. The export has
# to be the same as that release's.
start_on_old_data() {
  tar xzf "$(dirname "$0")/data/$1"
  start 1s
  log_in
  call /leaves.csv | cmp - leaves.csv
}

# Gives this new owner a certificate that has expired. Once they've been mailed, a sweep has looked
# at all the others too.
sweep_and_mail() {
  register "$1" "$1" 2020 "$1@example.com"
  eventually is_sent "$1@example.com"
}

# Prints how often a text is in the reply from a path.
count_in() { call "$1" | grep -o "$2" | wc -l; }

# Prints who has been mailed, in order, as in "pat,gus".
recipients() { grep -o 'mail: not sent, to "[a-z]*' server.log | cut -d'"' -f2 | paste -sd, -; }
