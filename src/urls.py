"""The Python side of urls.stet."""
from __future__ import annotations

import posixpath
import re
from functools import lru_cache
from urllib.parse import SplitResult, quote, unquote_to_bytes, urljoin, urlsplit

# stet writes this package.
from stet import Url

# The schemes whose addresses have a host and a path, each with its default port.
DEFAULT_PORTS = {"http": 80, "https": 443, "ftp": 21, "file": None}

SPACE_AND_CONTROLS = "".join(map(chr, range(0x21)))
PLAIN_PUNCTUATION = "!$'()*,:;@"


def resolve(base: str, hrefs: list[str]) -> list[Url | None]:
    return [resolve_one(base, href) for href in hrefs]


def resolve_one(base: str, href: str) -> Url | None:
    try:
        href = re.sub(r"[\t\r\n]", "", href.strip(SPACE_AND_CONTROLS))
        scheme = urlsplit(href).scheme
        if scheme and scheme not in DEFAULT_PORTS:
            return Url(f"{scheme}:{standard_action(scheme, href[len(scheme) + 1:])}", "")
        return standard_url(join(base, href))
    except ValueError:  # This is how urllib.parse refuses a host or a port.
        return None


def join(base: str, href: str) -> str:
    """Calls urljoin, allowing for the common cases in which it differs from a browser."""
    href = re.sub(r"^[^?#]*", lambda path: path[0].replace("\\", "/"), href)
    if re.match(r"(?i)(https?:)?//([/?#]|$)", href):
        raise ValueError("the host is empty")  # urljoin would use the base's host.
    if href.startswith("?"):
        base = base.partition("?")[0]  # urljoin would keep the base's query for a bare "?".
    return urljoin(base, href)


def standard_action(scheme: str, rest: str) -> str:
    """Returns the standard spelling of what follows a scheme such as mailto or javascript."""
    if scheme == "mailto":
        recipients, mark, headers = rest.partition("?")
        return respell(recipients, "+").lower() + mark + standard_query(headers)
    if scheme == "tel":
        return re.sub(r"[-.() ]|%20", "", rest)
    return rest


@lru_cache(maxsize=4096)  # A menu's links come up again on every page.
def standard_url(absolute: str) -> Url:
    parts = urlsplit(absolute)
    if parts.scheme not in DEFAULT_PORTS:
        raise ValueError("the address isn't absolute")

    address = f"{parts.scheme}://{standard_authority(parts)}{standard_path(parts.path)}"
    if parts.query:
        address += "?" + standard_query(parts.query)

    # HTML defines "#top", in any case, as the top of the page.
    fragment = respell(parts.fragment, "&+=/?")
    return Url(address, "" if fragment.lower() == "top" else fragment)


def standard_authority(parts: SplitResult) -> str:
    host = parts.hostname or ""
    if " " in host or (not host and parts.scheme != "file"):
        raise ValueError("the host isn't valid")
    if not host.isascii():
        host = host.encode("idna").decode()
    if ":" in host:
        host = f"[{host}]"
    if parts.port not in (None, DEFAULT_PORTS[parts.scheme]):
        host += f":{parts.port}"

    user, mark, _ = parts.netloc.rpartition("@")
    return user + mark + host


def standard_path(path: str) -> str:
    # urljoin removes dot segments and repeated slashes only from some hrefs, so it's done for all.
    segments = [respell(segment, "&+=") for segment in path.split("/")]
    standard = posixpath.normpath("/" + "/".join(segments).lstrip("/"))
    is_folder = segments[-1] in ("", ".", "..")
    return standard + "/" if is_folder and standard != "/" else standard


def standard_query(query: str) -> str:
    def standard_parameter(parameter: str) -> str:
        name, mark, value = parameter.replace("+", " ").partition("=")
        return respell(name, "/?") + mark + respell(value, "/?=")

    return "&".join(map(standard_parameter, query.split("&")))


def respell(part: str, also_plain: str) -> str:
    """Percent-encodes the same characters, whichever of them were encoded before."""
    return quote(unquote_to_bytes(part), safe=PLAIN_PUNCTUATION + also_plain)
