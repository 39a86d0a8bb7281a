ыжБњжa`6OЙмб–0GщїoЭЇч?\Сi1nЈФV