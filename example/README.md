# Handbook

First, follow [the setup guide](setup.md).
See [how to install](guide/setup.md#install), and [what can go wrong](guide/setup.md#problems-1).
Write a link as `[text](page.md)`.
