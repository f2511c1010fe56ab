# Keys for Polite Polling

A weather feed service that compares each key's requests with when forecasts really changed, narrows wasteful keys step by step, and restores them when habits improve.
