# Drives the quiz's page in Chromium. A script sets $helpers to this folder, and then reads this in.
command -v chromium > /dev/null || { echo 'needs chromium' > "$SKIP_FILE"; exit 0; }

# Opens a saved folder's page, and runs the JavaScript on standard input there, which may use what's
# in listener.js. It prints each sheet that's saved, and then anything that's thrown.
play() {
  {
    cat "$1/quiz/index.html"
    echo '<script>'
    cat "$helpers/listener.js"
    echo 'runTrial(() => {'
    cat
    echo '});</script>'
  } > played.html
  timeout 60 chromium --headless --no-sandbox --disable-background-networking \
    --user-data-dir="$PWD/profile" --dump-dom "file://$PWD/played.html" > page 2> log
  sed -n '/^[A-Za-z0-9+\/=]*$/p' page | base64 -d
}
