# What the scripts in test/ use to start and call the built server.
export MAIL_FROM=certs@example.com SMTP=log

# Waits up to a minute for a command to succeed.
eventually() {
  for _ in $(seq 300); do
    if "$@" >/dev/null 2>&1; then return; fi
    sleep 0.2
  done
  echo "never true: $*" >&2
  cat server.log >&2
  exit 1
}

start() {
  CHECK_EVERY=$1 "$PROGRAM" >>server.log 2>&1 &
  server=$!
  eventually curl -fs "$URL/healthz"
}

call() {
  path=$1
  shift
  curl -fsS -H "Authorization: Bearer $token" "$URL$path" "$@"
}

post() { call "$1" -H 'Content-Type: application/json' -d "$2"; }
field() { sed "s/.*\"$1\":\"\([^\"]*\)\".*/\1/"; }

register() {
  post /certificates \
    "{\"subject\":\"$1\",\"issuer\":\"$2\",\"expires_at\":\"$3-01-01T00:00:00Z\",\"owner\":\"$4\"}"
}

log_in() { token=$(curl -fsS "$URL/login" -d "name=admin&password=a+long+password" | field token); }

# Whether this address has been sent a mail.
is_sent() { call '/notices?status=sent' | grep -q "$1"; }
