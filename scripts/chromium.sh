#!/bin/sh
# Chromium, for test/play.sh. Its network service is usually a process of its own, and can outlive the
# browser and write to the profile just as that's being deleted. The script then fails with ENOTEMPTY.
exec chromium "$@" --enable-features=NetworkServiceInProcess2
